// A lily's petals, laid out in the order that they'll open.
import icons { Icon }
import ../../share/instruction { Instruction }
import ../../share/lilies { Lily, petals_each }

pub view InstructionIcon(instruction: Instruction) { <Icon name={drawing(instruction)}/> }

table drawing(instruction: Instruction) -> icons.Drawing {
  :drift  => icons.arrow_up
  :glide  => icons.chevrons_up
  :back   => icons.arrow_down
  :left   => icons.corner_up_left
  :right  => icons.corner_up_right
  :around => icons.refresh_cw
  :skip   => icons.ban
}

// A heading for the cards below it.
pub view OpeningOrder() {
  <p class="direction muted">
    <span>"Outermost, opens first"</span><span>"Innermost, opens last"</span>
  </p>
}

// The children are a picture of the lily, and then its `PetalRow`.
pub view LilyCard(is_chosen: Bool = false, children: view()) {
  <div class="lily-card" class.chosen={is_chosen}>children()</div>
}

// The children are a `Slot` for each of the six petals, with the outermost first.
pub view PetalRow(lily: Lily, children: view()) {
  <ol class="petals lily-{lily.name}" aria-label="{lily.title} lily's petals, from the outside in">
    children()
  </ol>
}

pub view Slot(caption: Str = "", is_new: Bool = false, children: view()) {
  <li>
    if is_new { <span class="new">"New"</span> }
    children()
    <small class="caption">{caption}</small>
  </li>
}

// How a petal is drawn.
pub type Look = readable | covered | guessed | proposed | skipped

pub view Petal(instruction: Instruction, look: Look) {
  <span class="petal {look.name}">
    <InstructionIcon instruction={instruction}/>
    <span class="word">"{instruction.word}{if look is :guessed { "?" } else { "" }}"</span>
    if look is :skipped { <span class="sr-only">"(skipped)"</span> }
  </span>
}

pub view HiddenPetal() {
  <span class="petal hidden" role="img" aria-label="Covered"><span class="word">"?"</span></span>
}

pub view MissingPetal() {
  <span class="petal missing" role="img" aria-label="Not folded yet"></span>
}
