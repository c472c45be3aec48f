// Taking a turn, and passing on one whose time is up.
import calls { Seen }
import server/backend { Now, Tx, User }
import server/private_rows { Private }
import ../share/instruction { Instruction }
import ../share/lilies { Lily }
import ../share/round_view { Turn }
import ./access
import ./round { Petal, Round }
import ./state { State }

// `seen` is the turn that was on the player's screen. If they've taken it on another device, and
// play has come round to them again, they mustn't fold over petals that they haven't seen.
export mutation fold(
  user: User,
  edit db: State,
  edit tx: Tx,
  seen: Seen<Turn>,
  lily: Lily,
  instruction: Instruction,
) {
  Turn { pond_id, round_number, .. } = seen.value
  round = access.round_to_play(db, access.member(db, user, pond_id), round_number)
  seen.check_unchanged(
    round.current_turn(pond_id, round_number),
    message: "Play has moved on since you chose that. Look again before you fold.",
  )

  if round.is_full(lily) {
    fail calls.invalid("The {lily.name} lily already has all six petals.")
  }

  save_fold(edit db, (pond_id, round_number), round, lily, instruction, tx.now)
}

// Saves a petal as the work of the player whose turn it is.
pub fn save_fold(
  edit db: State,
  key: (Text, Int),
  round: Round,
  lily: Lily,
  instruction: Instruction,
  now: Moment,
) {
  petal = Private(round.player_ids[0], Petal { instruction })
  db.petals.insert((key.0, key.1, round.folds.size), petal)
  db.rounds.put(key, round.with_fold(lily, now))
}

// `turn` is none unless someone is keeping the round waiting.
pub data Overdue { turn: Turn? }

// A query that takes `now` is run every two seconds, so this is apart from the rest of the round.
export query overdue(user: User, db: State, now: Now, id: Text) -> Overdue {
  member = access.member(db, user, id)
  if db.round_in_play(member.pond_id) is some(round) and round.late_player(now) is not none {
    return Overdue { turn: round.current_turn(id, db.latest_round(id)) }
  }

  Overdue { turn: none }
}

export mutation pass_on(user: User, edit db: State, edit tx: Tx, seen: Seen<Turn>) {
  Turn { pond_id, round_number, .. } = seen.value
  member = access.member(db, user, pond_id)
  round = access.round(db, member, round_number)
  seen.check_unchanged(
    round.current_turn(pond_id, round_number),
    message: "That turn has already ended.",
  )
  access.check_may_pass_on(member, round, tx.now)
  db.rounds.put((pond_id, round_number), round.with_next_turn(tx.now))
}
