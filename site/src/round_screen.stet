// One round of a pond.
import router
import ../../share/isolation { isolated }
import ../../share/round_view { Player }
import ../../share/scorecard { Scorecard }
import ../../share/seats
import ../../src/matches
import ../../src/ponds { PondView }
import ../../src/rounds
import ./champion { Champion, ScrollToResult }
import ./folding { Folding }
import ./headline
import ./layout { Shell }
import ./next_round { NextRoundButton }
import ./opening_show { OpeningShow }
import ./pond_header { PondHeader }
import ./pond_people { are_you_playing }
import ./scorecard_table { ScorecardPanel }
import ./wording

view RoundScreen(id: Text, number: Int) at "/ponds/{id}/rounds/{number}" in Shell {
  live pond = await Server.ponds.one(id)
  live round = await Server.rounds.one(id, number)
  live card = await Server.matches.of_round(id, number)

  <title>"Round {number} at {isolated(@pond.name)}"</title>
  <main
    class="flow"
    class.is-folding={@round.stage is :folding}
    class.is-in-match={@card is not none}
  >
    <PondHeader pond={@pond}>
      if @card is some(card) {
        <p class="place">
          <span>"Round {number} · "</span>
          {wording.place(card.place_of(number), card.length())}
        </p>
      }
    </PondHeader>
    match @round.stage {
      :folding => <Folding round={@round} is_host={@pond.is_host} is_in_match={@card is not none}>
        if @card is some(card) { <ScorecardPanel card={card.through(number - 1)}/> }
      </Folding>
      :opened => <OpeningShow round={@round} card={@card}>
        <Onward pond={@pond} number={number}/>
      </OpeningShow>
      :called_off => <CalledOff
        pond={@pond}
        number={number}
        winner={@round.players[0]}
        card={@card}
      />
    }
  </main>
}

view CalledOff(pond: PondView, number: Int, winner: Player, card: Scorecard?) {
  if card is some(it) {
    <ScrollToResult/>
    <Champion card={it}/>
  }
  <div class="called-off">
    <div class="empty">
      <h2>"Round {number} was called off"</h2>
      <p><strong>{headline.of_called_off_round(winner.who()).text()}</strong></p>
      <p>"Too few players were left to finish it, so its lilies stay closed."</p>
      <div><Onward pond={pond} number={number}/></div>
    </div>
    if card is some(it) { <ScorecardPanel card={it}/> }
  </div>
}

// Where to go from a round that's over.
view Onward(pond: PondView, number: Int) {
  fn play_again() {
    next = await Server.rounds.start(pond.id)
    router.push("/ponds/{pond.id}/rounds/{next}")
  }

  fn go_on() {
    next = await Server.matches.next_round(pond.id, number)
    router.push("/ponds/{pond.id}/rounds/{next}")
  }

  if pond.latest_round > number {
    <a class="button primary" href="/ponds/{pond.id}/rounds/{pond.latest_round}">
      "Go to round {pond.latest_round}"
    </a>
  } else if pond.match_in_play is some(progress) and are_you_playing(pond) {
    <NextRoundButton progress={progress} on.press={await go_on()}/>
  } else if pond.is_host and pond.people.size >= seats.fewest {
    <button class="primary" on.click={await play_again()}>"Play again"</button>
  } else {
    <a class="button" href="/ponds/{pond.id}">"Back to the gathering"</a>
  }
}
