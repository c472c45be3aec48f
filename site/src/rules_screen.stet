// How to play, with a lily to practice on. Anyone may read this.
import router
import ../../share/grid { Pose, Square }
import ../../share/instruction { Instruction }
import ../../share/lilies { petals_each }
import ../../share/opening
import ../../share/outcome { Course }
import ../../share/who
import ./board { Afloat, Board, Ghost, Lilies, Spot, SpotLabel, Trail }
import ./flower { LilyIcon }
import ./instruction_picker { InstructionPicker }
import ./layout { Brand, Layout }
import ./petal_row { LilyCard, MissingPetal, OpeningOrder, Petal, PetalRow, Slot }
import ./wording

view RulesScreen() at "/how-to-play" in Layout {
  // Whoever came from an invitation or a round wants to go back to it.
  fn go_back() {
    if router.arrival is :pushed { Nav.back() } else { router.push("/") }
  }

  <title>"How to play"</title>
  <div class="shell">
    <header>
      <Brand/>
      <div class="row end">
        <button class="small" on.click={go_back()}>"Back to the game"</button>
      </div>
    </header>
    <main class="flow">
      <h1>"How to play"</h1>
      <ol class="steps">
        <li>
          <h2>"Keep your spot secret"</h2>
          "The host floats three paper lilies. Each player is dealt a landing spot that nobody else can see."
        </li>
        <li>
          <h2>"Fold a petal"</h2>
          "On your turn, fold one instruction around any lily. It covers the last one, which only its author can then read. A fold is for good."
        </li>
        <li>
          <h2>"Open from the outside"</h2>
          "When all three have six petals, they open, newest petal first. A skipped petal does nothing, even if it's another skip."
        </li>
        <li>
          <h2>"Be the nearest"</h2>
          "Whoever has a lily the fewest steps from their spot wins, and a tie is shared. Lilies stop at the bank, and pass each other."
        </li>
      </ol>
      <Practice/>
      <Matches/>
    </main>
  </div>
}

view Matches() {
  <section class="stack">
    <h2>"Playing a match"</h2>
    <ul class="matches">
      <li>
        "The host can choose a match in place of a single round. It has one round for each player, and you take turns to go first. The lilies and the pace stay the same, and the spots are dealt afresh."
      </li>
      <li>
        "Your steps from each round are added up, and the lowest total wins. Between equal totals, whoever won more rounds wins. Those who are still level share the match."
      </li>
      <li>"No clock runs between rounds, and any of the match's players can start the next."</li>
      <li>
        "Taking a break? In a brisk match, your first turn in every round after the first lasts ten minutes. Your other turns last two."
      </li>
      <li>
        "If you leave, you're out for good, and the last player left wins by default. If you join during a match, you watch until it ends."
      </li>
    </ul>
  </section>
}

const start = Pose { square: Square { column: 2, row: 4 }, heading: :north }
const spot = Square { column: 4, row: 3 }

view Practice() {
  var petals = List<Instruction>()
  live course = Course { lily: :pink, start, steps: opening.open(start, @petals) }

  <div class="pondside">
    <div class="banner" class.yours={@course.end().square == spot}>
      <h2>"Try it"</h2>
      <p>
        "Fold petals that take this lily to your spot. Think backward: its last move is your first fold."
      </p>
      <p role="status"><strong>{progress(@course)}</strong></p>
    </div>
    <Board>
      <Spot square={spot} is_yours={true}/>
      <Trail course={@course}/>
      <Lilies afloat={[Afloat { lily: :pink, pose: start, folded: @petals.size }]}/>
      <Ghost course={@course} is_complete={true}/>
      <SpotLabel square={spot} player={who.you}/>
    </Board>
    <div class="controls">
      <OpeningOrder/>
      <LilyCard>
        <LilyIcon lily={:pink} folded={@petals.size}/>
        <PetalRow lily={:pink}>
          for _unfolded in @petals.size..petals_each { <Slot><MissingPetal/></Slot> }
          for i, step in @course.steps key i {
            <Slot caption={wording.ordinals[i]}>
              <Petal
                instruction={step.instruction}
                look={if step.is_skipped { :skipped } else { :readable }}
              />
            </Slot>
          }
        </PetalRow>
      </LilyCard>
      <InstructionPicker
        chosen={none}
        is_disabled={@petals.size == petals_each}
        on.choose={@petals.push(value)}
      />
      <button disabled={@petals.is_empty()} on.click={@petals.clear()}>"Start over"</button>
    </div>
  </div>
}

fn progress(course: Course) -> Text {
  end = course.end().square
  if end == spot { return "That lands right on your spot!" }
  "It would land on {end.name()}, {wording.steps(end.distance_to(spot))} away."
}
