// The opening of a round's lilies, which plays by itself and can be stepped through.
import avatar { Avatar }
import icons { Icon }
import ../../share/lilies { petals_each }
import ../../share/outcome { Course, Placing }
import ../../share/round_view { FoldedLily, RoundView }
import ../../share/scorecard { Scorecard }
import ./board { Afloat, Board, Lilies, Spot, SpotLabel, Trail }
import ./champion { Champion, ScrollToResult }
import ./flower { LilyIcon }
import ./headline { OneLine }
import ./petal_row { HiddenPetal, LilyCard, Petal, PetalRow, Slot }
import ./replay
import ./scorecard_table { ScorecardPanel }
import ./wording

// The children are offered once the winner has been shown. `card` is none for a single round.
pub view OpeningShow(round: RoundView, card: Scorecard?, children: view()) {
  var opened = 0
  var is_playing = true
  live courses = replay.so_far(outcome.courses(round), @opened)
  live placings = outcome.placings(round.players, @courses)
  live is_over = @opened == replay.length

  // This round only counts once its lilies have landed.
  live card_so_far = card?.through(round.turn.round_number - (if @is_over { 0 } else { 1 }))

  task play {
    run while @is_playing and not @is_over

    loop {
      // The first pause is longer, for a look at everyone's spots.
      await sleep(if @opened == 0 { 3s } else { 1.5s })
      @opened += 1
    }
  }

  <div class="pondside">
    if @is_over {
      <div class="controls">
        if @card_so_far is some(so_far) {
          // The match may be won by default later, while this is still on the screen.
          <ScrollToResult key={so_far.is_over}/>
          <Champion card={so_far}/>
        }
        <Verdict placings={@placings} is_in_match={card is not none}>children()</Verdict>
      </div>
    } else {
      <Commentary round={round} moving={replay.moving(@courses)}/>
    }
    <Board>
      for placing in @placings key placing.player.id {
        <Spot square={placing.spot} is_yours={placing.player.is_you}/>
      }
      for course in @courses { <Trail course={course}/> }
      <Lilies
        afloat={@courses.map(course => Afloat { lily: course.lily, pose: course.end() })}
        highlighted={if @is_over { none } else { replay.moving(@courses)?.lily }}
      />
      for placing in @placings key placing.player.id {
        <SpotLabel
          square={placing.spot}
          player={placing.player.who()}
          is_winner={@is_over and placing.is_winner}
        />
      }
    </Board>
    <div class="controls">
      <Playback opened={edit @opened} is_playing={edit @is_playing}/>

      // Until the lilies land, their petals matter more than the scorecard.
      if @is_over and @card_so_far is some(so_far) { <ScorecardPanel card={so_far}/> }
      for course in @courses {
        <OpenedLily folded={round.lily(course.lily)} course={course}/>
      }
      <Placings placings={@placings} is_final={@is_over}/>
      if not @is_over and @card_so_far is some(so_far) { <ScorecardPanel card={so_far}/> }
    </div>
  </div>
}

view Commentary(round: RoundView, moving: Course?) {
  <div class="banner" role="status">
    <div>
      if moving is some(course) {
        petal = round.lily(course.lily).petals[petals_each - course.steps.size]
        <h2>"The {course.lily.name} lily opens"</h2>
        <p>"{petal.who().possessive()} petal: {replay.describe(course)}"</p>
      } else {
        <h2>"Every petal is folded"</h2>
        <p>"Here are everyone's spots. The last fold opens first."</p>
      }
    </div>
  </div>
}

view Verdict(placings: List<Placing>, is_in_match: Bool, children: view()) {
  live winners = placings.filter(placing => placing.is_winner)
  live words = headline.of_round(@winners.map(it => it.player.who()), is_in_match)

  <div class="banner verdict" class.yours={@winners.any(winner => winner.player.is_you)}>
    <div role="status">
      <h2 class.long={is_in_match and @words.is_long()}>
        if is_in_match { <OneLine headline={@words}/> } else { {@words.text()} }
      </h2>
      if @winners.first() is some(winner) {
        <p>
          if winner.distance == 0 {
            "A lily landed right on the spot."
          } else {
            "The nearest lily landed {wording.steps(winner.distance)} away."
          }
        </p>
      }
    </div>
    children()
  </div>
}

view Playback(edit opened: Int, edit is_playing: Bool) {
  live is_over = @opened == replay.length

  <div class="playback">
    if @is_over {
      <button on.click={(@opened, @is_playing) = (0, true)}>
        <Icon name={icons.rotate_ccw}/>
        "Replay"
      </button>
    } else {
      <button on.click={@is_playing = not @is_playing}>
        <Icon name={if @is_playing { icons.pause } else { icons.play }}/>
        if @is_playing { "Pause" } else { "Play" }
      </button>
    }
    <input
      type="range"
      aria-label="Petals opened"
      min="0"
      max={replay.length}
      value={edit @opened}
      on.input={@is_playing = false}
    />
    <button class="ghost" disabled={@is_over} on.click={@opened = replay.length}>
      "To the end"
    </button>
  </div>
}

view OpenedLily(folded: FoldedLily, course: Course) {
  <LilyCard>
    <div class="landing">
      <LilyIcon lily={course.lily}/>
      <small>{course.end().square.name()}</small>
    </div>
    <PetalRow lily={course.lily}>
      for i, petal in folded.petals.reversed() key i {
        <Slot caption={petal.who().label()}>
          if course.steps.get(i) is some(step) {
            <Petal
              instruction={step.instruction}
              look={if step.is_skipped { :skipped } else { :readable }}
            />
          } else {
            <HiddenPetal/>
          }
        </Slot>
      }
    </PetalRow>
  </LilyCard>
}

view Placings(placings: List<Placing>, is_final: Bool) {
  <ol class="placings" aria-label="Distance from each spot to the nearest lily">
    for placing in placings key placing.player.id {
      <li class.winner={is_final and placing.is_winner}>
        <Avatar name={placing.player.name}/>
        <div>
          <strong>{placing.player.who().label()}</strong>
          <small>"{placing.spot.name()}, {nearness(placing.distance)}"</small>
        </div>
      </li>
    }
  </ol>
}

fn nearness(steps: Int) -> Text {
  if steps == 0 { "Bullseye" } else { "{wording.steps(steps)} away" }
}
