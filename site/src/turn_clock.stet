// How long the current turn has left, and what the others can do when its time is up.
import calls
import widgets/relative_time { RelativeTime }
import ../../share/round_view { Player, RoundView, Turn }
import ../../src/turns
import ./pond_people { confirm_removal }

pub view TurnClock(round: RoundView, current: Player, is_host: Bool) {
  // The server says when time is up, since this device's clock may be wrong.
  live overdue_turn = Server.turns.overdue(round.turn.pond_id)
  live is_overdue = @overdue_turn?.turn == round.turn

  <div class="row clock">
    if not @is_overdue {
      <small class="muted">"Time runs out " <RelativeTime at={round.deadline}/></small>
    } else if current.is_you {
      <small>"Your time is up, but you can fold until someone passes your turn on."</small>
    } else {
      <small>"{current.name}'s time is up."</small>
      if round.you() is not none {
        <PassButton turn={round.turn}/>
      }
      if is_host {
        <button
          class="small ghost"
          on.click={await confirm_removal(round.turn.pond_id, current.id, current.name)}
        >
          "Remove {current.name}"
        </button>
      }
    }
  </div>
}

view PassButton(turn: Turn) {
  live decision = calls.deciding_on(turn)

  <button class="small" on.click={await Server.turns.pass_on(@decision.seen)}>
    "Pass the turn on"
  </button>
}
