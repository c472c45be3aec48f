// One of the lilies that a player can fold around, with what they know of its petals.
import widgets/menus
import ../../share/instruction { Instruction }
import ../../share/lilies { petals_each }
import ../../share/round_view { FoldedLily, PetalPlace }
import ./flower { LilyIcon }
import ./guesses { Guess }
import ./petal_row { HiddenPetal, InstructionIcon, LilyCard, MissingPetal, Petal, PetalRow, Slot }

// `on.guess` gives a layer, and what the player thinks is there.
pub view LilyChoice(
  folded: FoldedLily,
  guessed: List<Guess>,
  new_petals: List<PetalPlace>,
  is_offered: Bool,
  is_chosen: Bool,
  plan: Instruction?,
  on.choose,
  on.guess: (Int, Instruction?),
) {
  live lily = folded.lily
  live count = folded.petals.size

  <LilyCard is_chosen={is_chosen}>
    <button
      class="plain choose"
      aria-label="{@lily.title} lily"
      aria-pressed={is_chosen}
      disabled={not is_offered}
      on.click={on.choose()}
    >
      <LilyIcon lily={@lily} folded={@count}/>
      <small>"{@count} of {petals_each}"</small>
    </button>
    <PetalRow lily={@lily}>
      for layer in reverse 0..petals_each {
        if folded.petals.get(layer) is some(petal) {
          <Slot
            caption={petal.who().label()}
            is_new={new_petals.has(PetalPlace { lily: @lily, layer })}
          >
            if petal.instruction is some(instruction) {
              <Petal
                instruction={instruction}
                look={if layer == @count - 1 { :readable } else { :covered }}
              />
            } else {
              <GuessMenu
                petal_name="{@lily.name} petal {layer + 1}"
                guess={guesses.find(guessed, @lily, layer)}
                on.guess={on.guess((layer, value))}
              />
            }
          </Slot>
        } else if is_chosen and layer == @count and plan is some(instruction) {
          <Slot caption="Plan"><Petal instruction={instruction} look={:proposed}/></Slot>
        } else {
          <Slot><MissingPetal/></Slot>
        }
      }
    </PetalRow>
  </LilyCard>
}

view GuessMenu(petal_name: Str, guess: Instruction?, on.guess: Instruction?) {
  <menus.Menu
    class="plain guess"
    aria-label={
      if guess is some(words) {
        "Your guess at {petal_name}: {words.title}"
      } else {
        "Guess {petal_name}"
      }
    }
    popup_label="What do you think is written there?"
  >
    view label() {
      if guess is some(words) {
        <Petal instruction={words} look={:guessed}/>
      } else {
        <HiddenPetal/>
      }
    }
    for instruction in Instruction.all {
      <menus.RadioItem checked={guess == instruction} on.click={on.guess(instruction)}>
        <InstructionIcon instruction={instruction}/>
        {instruction.title}
      </menus.RadioItem>
    }
    <menus.RadioItem checked={guess is none} on.click={on.guess(none)}>"No guess"</menus.RadioItem>
  </menus.Menu>
}
