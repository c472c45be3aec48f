// A round while its petals are being folded.
import calls { Seen }
import ../../share/instruction { Instruction }
import ../../share/lilies { Lily, petals_each }
import ../../share/round_view { FoldedLily, RoundView }
import ../../src/turns
import ./board { Afloat, Board, Lilies, Spot, SpotLabel }
import ./flower { LilyIcon }
import ./petal_row { HiddenPetal, InstructionIcon, LilyCard, MissingPetal, Petal, PetalRow, Slot }
import ./turn_banner { TurnBanner }

pub view Folding(round: RoundView, is_host: Bool) {
  var chosen_lily: Lily? = none
  var instruction: Instruction? = none

  // A player can plan while they wait, and meanwhile someone else may fill the lily.
  live lily = if @chosen_lily is some(it) and round.lily(it).has_room() { it } else { none }
  live is_player = round.you() is not none

  fn fold() {
    (some(target), some(words)) = (@lily, @instruction) else return
    await Server.turns.fold(Seen.of(round.turn), target, words)
    (@chosen_lily, @instruction) = (none, none)
  }

  <div class="pondside">
    <TurnBanner round={round} is_host={is_host}/>
    <Board>
      if round.you()?.spot is some(spot) {
        <Spot square={spot} is_yours={true}/>
        <SpotLabel square={spot} name="You"/>
      }
      <Lilies
        afloat={round.lilies.map(it => Afloat {
          lily: it.lily,
          pose: it.start,
          folded: it.petals.size,
        })}
        highlighted={@lily}
      />
    </Board>
    <div class="controls">
      <p class="direction muted">
        <span>"Outermost, opens first"</span><span>"Innermost, opens last"</span>
      </p>
      for folded in round.lilies {
        <LilyChoice
          folded={folded}
          is_offered={@is_player and folded.has_room()}
          is_chosen={@lily == folded.lily}
          proposed={@instruction}
          on.choose={@chosen_lily = folded.lily}
        />
      }
      if @is_player {
        <InstructionPicker chosen={@instruction} on.choose={@instruction = value}/>
        <button
          class="primary fold"
          disabled={not round.is_your_turn() or @lily is none or @instruction is none}
          on.click={await fold()}
        >
          {fold_label(round, @lily, @instruction)}
        </button>
      }
    </div>
  </div>
}

fn fold_label(round: RoundView, lily: Lily?, instruction: Instruction?) -> Text {
  if not round.is_your_turn() { return "You can plan while you wait" }
  match (lily, instruction) {
    (some(target), some(words)) => "Fold “{words.title}” around the {target.name} lily"
    (some(_), none) => "Choose an instruction"
    (none, some(_)) => "Choose a lily"
    (none, none) => "Choose a lily and an instruction"
  }
}

view LilyChoice(
  folded: FoldedLily,
  is_offered: Bool,
  is_chosen: Bool,
  proposed: Instruction?,
  on.choose,
) {
  live count = folded.petals.size

  <LilyCard is_chosen={is_chosen}>
    <button
      class="plain choose"
      aria-label="{folded.lily.title} lily"
      aria-pressed={is_chosen}
      disabled={not is_offered}
      on.click={on.choose()}
    >
      <LilyIcon lily={folded.lily} folded={@count}/>
      <small>"{@count} of {petals_each}"</small>
    </button>
    <PetalRow lily={folded.lily}>
      for layer in reverse 0..petals_each {
        if folded.petals.get(layer) is some(petal) {
          <Slot caption={petal.label()}>
            if petal.instruction is some(instruction) {
              <Petal
                instruction={instruction}
                look={if layer == @count - 1 { :readable } else { :covered }}
              />
            } else {
              <HiddenPetal/>
            }
          </Slot>
        } else if is_chosen and layer == @count and proposed is some(instruction) {
          <Slot caption="Your plan"><Petal instruction={instruction} look={:proposed}/></Slot>
        } else {
          <Slot><MissingPetal/></Slot>
        }
      }
    </PetalRow>
  </LilyCard>
}

view InstructionPicker(chosen: Instruction?, on.choose: Instruction) {
  <div class="picker" role="group" aria-label="Instruction">
    for instruction in Instruction.all {
      <button
        aria-label={instruction.title}
        data-tip={instruction.title}
        aria-pressed={chosen == instruction}
        on.click={on.choose(instruction)}
      >
        <InstructionIcon instruction={instruction}/>
        <small>{instruction.word}</small>
      </button>
    }
  </div>
}
