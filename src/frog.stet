// The frog is a computer player, for a pond that's short of friends.
import server/backend { Tx }
import server/jobs
import ./access
import ./dealing
import ./frog_strategy
import ./state { database, State }
import ./turns
import ./viewing

// Takes each of the frog's turns as it comes due, until the server stops.
pub fn take_turns() {
  jobs.when_due(database, db => db.rounds.times(it => it.frog_turn), take_turn)
}

fn take_turn(edit db: State, edit tx: Tx, key: (Text, Int)) {
  (pond_id, number) = key
  frog = access.frog(db, pond_id)
  round = db.rounds.get(key) else panic("a round that's due is there")
  if round.whose_turn() != frog.id { panic("a round is only due on the frog's turn") }
  seen = viewing.round_for(db, frog, number, round)
  spot = seen.you()?.spot else panic("a player can see their own spot")
  var rng = dealing.secret_dice(edit tx)
  (lily, instruction) = frog_strategy.choose(seen, spot, edit rng)
  if round.is_full(lily) { panic("the frog only chooses a lily that has room") }
  turns.save_fold(edit db, key, round, lily, instruction, tx.now)
}
