// How long the current turn has left, and what the others can do when its time is up.
import calls
import locale
import tab
import ../../share/isolation { isolated }
import ../../share/pace { Pace }
import ../../share/round_view { Player, RoundView, Turn }
import ../../src/turns
import ./pond_people { confirm_removal }
import ./server_clock { Reading }

pub view TurnClock(round: RoundView, current: Player, is_host: Bool) {
  // The server says when time is up, since this device's clock may be wrong.
  live overdue_turn = Server.turns.overdue(round.turn.pond_id)
  live is_overdue = @overdue_turn?.turn == round.turn
  var reading: Reading? = none

  // This keeps asking, since a device's steady clock may stop while it sleeps.
  task read_server_clock {
    run while tab.visible and not @is_overdue

    loop {
      asked = Clock.monotonic()
      _ = {
        time = await Server.turns.time_now()
        @reading = server_clock.best(@reading, Reading { time, asked }, Clock.monotonic())
      } catch _ {
        // The layout reports an outage, and the last reading still serves.
      }

      await sleep(2s)
    }
  }

  <div class="row clock">
    if not @is_overdue {
      if @reading is some(reading) {
        <TimeLeft
          key={round.turn.number}
          deadline={round.deadline}
          pace={round.pace}
          reading={reading}
        />
      } else {
        <small class="muted">"…"</small>
      }
    } else if current.is_you {
      <small>"Your time is up, but you can fold until someone passes your turn on."</small>
    } else {
      <small>"{isolated(current.name)}'s time is up."</small>
      if round.you() is not none {
        <PassButton turn={round.turn}/>
      }
      if is_host {
        <button
          class="small ghost"
          on.click={await confirm_removal(round.turn.pond_id, current.id, current.name)}
        >
          "Remove {isolated(current.name)}"
        </button>
      }
    }
  </div>
}

view TimeLeft(deadline: Moment, pace: Pace, reading: Reading) {
  var instant = Clock.monotonic()
  live now = reading.time_at(@instant)
  live ms_left = (deadline - @now).ms()

  // This stays at 0 until the server says that time is up.
  live seconds = max(@ms_left.ceil_div(1000), 0)

  task tick {
    restart on reading

    loop {
      @instant = Clock.monotonic()
      until_next_second = (@ms_left - 1).floor_mod(1000) + 1
      await sleep(Duration.from_ms(until_next_second))
    }
  }

  <small class="muted" role="timer">
    if pace is :brisk or @seconds <= 120 {
      "{@seconds / 60}:{(@seconds % 60).zero_pad(2)} left"
    } else {
      "Time runs out "
      <time datetime="{deadline}" title={locale.date_time(deadline)}>
        {locale.relative_time(deadline, @now)}
      </time>
    }
  </small>
}

view PassButton(turn: Turn) {
  live decision = calls.deciding_on(turn)

  <button class="small" on.click={await Server.turns.pass_on(@decision.seen)}>
    "Pass the turn on"
  </button>
}
