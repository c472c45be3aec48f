// The way from a pond's gathering into its round.
import router
import ../../share/pace { Pace }
import ../../share/seats
import ../../src/hosting
import ../../src/ponds { PondView }
import ../../src/rounds

pub view NextRound(pond: PondView) {
  live latest = pond.latest_round
  var latest_on_arrival = pond.latest_round

  // Those who are waiting here go straight to a round as it starts.
  task follow_the_host {
    run while @latest > @latest_on_arrival

    router.push("/ponds/{pond.id}/rounds/{@latest}")
  }

  <div class="banner">
    if pond.is_playing {
      <h2>"Round {@latest} is being played"</h2>
      <p class="muted">"The lilies here are for the one after it."</p>
      <a class="button primary" href="/ponds/{pond.id}/rounds/{@latest}">"Go to the round"</a>
    } else {
      <h2>"Round {@latest + 1}"</h2>
      if pond.is_host {
        <StartButton pond={pond}/>
      } else {
        <p class="muted">
          "The host is floating the lilies. You'll be dealt a secret spot when the round starts, and will have {pond.pace.description}."
        </p>
      }
    }
  </div>
}

view StartButton(pond: PondView) {
  live has_enough = pond.people.size >= seats.fewest

  <p class="muted">
    if @has_enough {
      "Float the lilies where you like. When you start, everyone is dealt a secret landing spot."
    } else {
      "It takes two to play. Send a friend the link, or invite the frog."
    }
  </p>
  <div class="row">
    <div class="segmented" role="group" aria-label="Pace">
      for pace in Pace.all {
        <button
          aria-pressed={pace == pond.pace}
          on.click={await Server.hosting.set_pace(pond.id, pace)}
        >
          {pace.title}
        </button>
      }
    </div>
    <small class="muted">"Up to {pond.pace.description}"</small>
  </div>
  <button
    class="primary"
    disabled={not @has_enough}
    on.click={_ = await Server.rounds.start(pond.id)}
  >
    "Start round {pond.latest_round + 1}"
  </button>
}
