// The banner at a pond's gathering, which says what's being played or is to come, and leads to it.
import router
import ../../share/format { Format }
import ../../share/pace { Pace }
import ../../share/seats
import ../../src/hosting
import ../../src/matches
import ../../src/ponds { PondView, Progress }
import ../../src/rounds
import ./next_round { NextRoundButton }
import ./pond_people { are_you_playing }
import ./wording

pub view GatheringBanner(pond: PondView) {
  live latest = pond.latest_round
  var latest_on_arrival = pond.latest_round

  // Those who are waiting here go straight to a round as it starts.
  task follow_new_round {
    run while @latest > @latest_on_arrival

    router.push("/ponds/{pond.id}/rounds/{@latest}")
  }

  <div class="banner">
    if pond.is_playing {
      <RoundInPlay pond={pond}/>
    } else if pond.match_in_play is some(progress) {
      <BetweenRounds pond={pond} progress={progress}/>
    } else {
      <BeforeStart pond={pond}/>
    }
    if pond.match_in_play is not none {
      <p class="muted">"The lilies and choices here are for after the match."</p>
      if pond.is_host { <Choices pond={pond}/> }
    }
  </div>
}

view RoundInPlay(pond: PondView) {
  <h2>"Round {pond.latest_round} is being played"</h2>
  if pond.match_in_play is some(progress) {
    <p>"It's {wording.place(progress.begun, progress.length)}."</p>
  } else {
    <p class="muted">"The lilies here are for the one after it."</p>
  }
  <a class="button primary" href="/ponds/{pond.id}/rounds/{pond.latest_round}">"Go to the round"</a>
}

view BetweenRounds(pond: PondView, progress: Progress) {
  <h2>{wording.progress(progress.begun, progress.length)}</h2>
  if are_you_playing(pond) {
    <p>"No clock is running. Any of its players can start round {pond.latest_round + 1}."</p>
    <NextRoundButton
      progress={progress}
      on.press={_ = await Server.matches.next_round(pond.id, pond.latest_round)}
    />
  } else {
    <p>"You're watching, and will play after the match."</p>
  }
}

view BeforeStart(pond: PondView) {
  live next = pond.latest_round + 1

  <h2>
    if pond.format is :match { "A match, from round {@next}" } else { "Round {@next}" }
  </h2>
  if pond.is_host {
    <StartButton pond={pond}/>
  } else {
    <p class="muted">
      "The host is floating the lilies. You'll be dealt a secret spot when the round starts, and will have {pond.pace.description}."
    </p>
  }
}

view StartButton(pond: PondView) {
  live has_enough = pond.people.size >= seats.fewest

  <p class="muted">
    if @has_enough {
      "Float the lilies where you like. When you start, everyone is dealt a secret landing spot."
    } else {
      "It takes two to play. Send a friend the link, or invite the frog."
    }
  </p>
  <Choices pond={pond}/>
  <button
    class="primary"
    disabled={not @has_enough}
    on.click={_ = await Server.rounds.start(pond.id)}
  >
    if pond.format is :match { "Start the match" } else { "Start round {pond.latest_round + 1}" }
  </button>
}

view Choices(pond: PondView) {
  <div class="row">
    <div class="segmented" role="group" aria-label="Pace">
      for pace in Pace.all {
        <button
          aria-pressed={pace == pond.pace}
          on.click={await Server.hosting.set_pace(pond.id, pace)}
        >
          {pace.title}
        </button>
      }
    </div>
    <div class="segmented" role="group" aria-label="What to play">
      for format in Format.all {
        <button
          aria-pressed={format == pond.format}
          on.click={await Server.hosting.set_format(pond.id, format)}
        >
          {format.title}
        </button>
      }
    </div>
  </div>
  <small class="muted">
    "Up to {pond.pace.description}"
    if pond.format is :match { ", with a round for each player" }
  </small>
}
