// The way from a pond's gathering into its round.
import router
import ../../share/format { Format }
import ../../share/pace { Pace }
import ../../share/seats
import ../../src/hosting
import ../../src/matches
import ../../src/ponds { PondView, Progress }
import ../../src/rounds
import ./pond_people { are_you_playing }
import ./wording

pub view NextRound(pond: PondView) {
  live latest = pond.latest_round
  var latest_on_arrival = pond.latest_round

  // Those who are waiting here go straight to a round as it starts.
  task follow_the_host {
    run while @latest > @latest_on_arrival

    router.push("/ponds/{pond.id}/rounds/{@latest}")
  }

  <div class="banner">
    if pond.match_in_play is some(progress) {
      <MatchInPlay pond={pond} progress={progress}/>
    } else if pond.is_playing {
      <h2>"Round {@latest} is being played"</h2>
      <p class="muted">"The lilies here are for the one after it."</p>
      <a class="button primary" href="/ponds/{pond.id}/rounds/{@latest}">"Go to the round"</a>
    } else {
      <h2>
        if pond.format is :match {
          "A match, from round {@latest + 1}"
        } else {
          "Round {@latest + 1}"
        }
      </h2>
      if pond.is_host {
        <StartButton pond={pond}/>
      } else {
        <p class="muted">
          "The host is floating the lilies. You'll be dealt a secret spot when the round starts, and will have {pond.pace.description}."
        </p>
      }
    }
  </div>
}

view MatchInPlay(pond: PondView, progress: Progress) {
  live latest = pond.latest_round

  if pond.is_playing {
    <h2>"Round {@latest} is being played"</h2>
    <p>"It's {wording.place(progress.begun, progress.length)}."</p>
    <a class="button primary" href="/ponds/{pond.id}/rounds/{@latest}">"Go to the round"</a>
  } else {
    <h2>{wording.progress(progress.begun, progress.length)}</h2>
    if are_you_playing(pond) {
      <p>"No clock is running. Any of its players can start round {@latest + 1}."</p>
      <button class="primary" on.click={_ = await Server.matches.next_round(pond.id, @latest)}>
        "Next round"
      </button>
      <BreakNote progress={progress}/>
    } else {
      <p>"You're watching, and will play after the match."</p>
    }
  }
  <p class="muted">"The lilies and choices here are for after the match."</p>
  if pond.is_host { <Choices pond={pond}/> }
}

// For someone who is still in a match that's between rounds.
pub view BreakNote(progress: Progress) {
  if progress.pace is :brisk {
    <p class="break-note muted">
      "Taking a break? Your first turn in the next round lasts ten minutes."
    </p>
  }
}

view StartButton(pond: PondView) {
  live has_enough = pond.people.size >= seats.fewest

  <p class="muted">
    if @has_enough {
      "Float the lilies where you like. When you start, everyone is dealt a secret landing spot."
    } else {
      "It takes two to play. Send a friend the link, or invite the frog."
    }
  </p>
  <Choices pond={pond}/>
  <button
    class="primary"
    disabled={not @has_enough}
    on.click={_ = await Server.rounds.start(pond.id)}
  >
    if pond.format is :match { "Start the match" } else { "Start round {pond.latest_round + 1}" }
  </button>
}

view Choices(pond: PondView) {
  <div class="row">
    <div class="segmented" role="group" aria-label="Pace">
      for pace in Pace.all {
        <button
          aria-pressed={pace == pond.pace}
          on.click={await Server.hosting.set_pace(pond.id, pace)}
        >
          {pace.title}
        </button>
      }
    </div>
    <div class="segmented" role="group" aria-label="What to play">
      for format in Format.all {
        <button
          aria-pressed={format == pond.format}
          on.click={await Server.hosting.set_format(pond.id, format)}
        >
          {format.title}
        </button>
      }
    </div>
  </div>
  <small class="muted">
    "Up to {pond.pace.description}"
    if pond.format is :match { ", with a round for each player" }
  </small>
}
