// A round while its petals are being folded.
import calls { Seen }
import storage
import ../../share/instruction { Instruction }
import ../../share/lilies { Lily }
import ../../share/round_view { RoundView }
import ../../share/who
import ../../src/turns
import ./board { Afloat, Board, Ghost, Lilies, Spot, SpotLabel, Trail }
import ./catch_up { CatchUp }
import ./forecast { Forecast }
import ./guesses { Notepad }
import ./instruction_picker { InstructionPicker }
import ./lily_choice { LilyChoice }
import ./petal_row { OpeningOrder }
import ./turn_banner { TurnBanner }

// The children come last, after the list of new petals.
pub view Folding(round: RoundView, is_host: Bool, is_in_match: Bool, children: view()) {
  var chosen_lily: Lily? = none
  var instruction: Instruction? = none
  live notepad = storage.slot("guesses:{round.turn.pond_id}", Notepad {})
  live guessed = @notepad.value.for_round(round.turn.round_number)

  // A player can plan while they wait, and meanwhile someone else may fill the lily.
  live lily = if @chosen_lily is some(it) and round.lily(it).has_room() { it } else { none }
  live is_player = round.you() is not none
  live forecasts = round.lilies.map(folded => {
    forecast.of(folded, @guessed, if folded.lily == @lily { @instruction } else { none })
  })

  fn guess(target: Lily, layer: Int, words: Instruction?) {
    number = round.turn.round_number
    @notepad.change(it => it.write(number, target, layer, words))
  }

  fn fold() {
    (some(target), some(words)) = (@lily, @instruction) else return

    // allow(unchecked-edit): A player watches the turns go by, and can only press on their own.
    await Server.turns.fold(Seen.of(round.turn), target, words)
    (@chosen_lily, @instruction) = (none, none)
  }

  <div class="pondside folding" style.--lines="{round.new_petals.size}">
    <TurnBanner round={round} is_host={is_host} is_in_match={is_in_match}/>
    <PlanningBoard round={round} forecasts={@forecasts} chosen={@lily}/>
    <div class="controls">
      <OpeningOrder/>
      for folded in round.lilies {
        <LilyChoice
          folded={folded}
          is_offered={@is_player and folded.has_room()}
          is_chosen={@lily == folded.lily}
          plan={@instruction}
          guessed={@guessed}
          new_petals={round.new_petals}
          on.choose={@chosen_lily = folded.lily}
          on.guess={guess(folded.lily, value.0, value.1)}
        />
      }
      if round.you()?.spot is some(spot) {
        <InstructionPicker chosen={@instruction} on.choose={@instruction = value}/>
        <button
          class="primary fold"
          disabled={not round.is_your_turn() or @lily is none or @instruction is none}
          on.click={await fold()}
        >
          {fold_label(round, @lily, @instruction)}
        </button>
        <p class="forecast muted" role="status">
          if @lily is some(chosen) {
            {@forecasts[Int(chosen)].describe(spot)}
          } else {
            "The dotted lines show where each lily would go if it opened now, as far as you know."
          }
        </p>
      }
    </div>
    <div class="beneath">
      <CatchUp round={round}/>
      children()
    </div>
  </div>
}

view PlanningBoard(round: RoundView, forecasts: List<Forecast>, chosen: Lily?) {
  live spot = round.you()?.spot
  live afloat =
    round.lilies.map(it => Afloat { lily: it.lily, pose: it.start, folded: it.petals.size })

  <Board>
    if @spot is some(square) { <Spot square={square} is_yours={true}/> }
    for one in forecasts key one.course.lily { <Trail course={one.course}/> }
    <Lilies afloat={@afloat} highlighted={chosen}/>
    for one in forecasts key one.course.lily {
      <Ghost course={one.course} is_complete={one.is_complete}/>
    }
    if @spot is some(square) { <SpotLabel square={square} player={who.you}/> }
  </Board>
}

fn fold_label(round: RoundView, lily: Lily?, instruction: Instruction?) -> Text {
  if not round.is_your_turn() { return "You can plan while you wait" }
  match (lily, instruction) {
    (some(target), some(words)) => "Fold “{words.title}” around the {target.name} lily"
    (some(_), none) => "Choose an instruction"
    (none, some(_)) => "Choose a lily"
    (none, none) => "Choose a lily and an instruction"
  }
}
