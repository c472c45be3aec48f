// Taking a turn, and passing on one whose time is up.
import calls { Seen }
import server/backend { Now, Tx, User }
import server/private_rows { Private }
import ../share/instruction { Instruction }
import ../share/lilies { Lily }
import ../share/round_view { Turn }
import ./access { is_at }
import ./round { Fold, Petal, Round }
import ./state { State }

// `seen` is the turn that was on the player's screen. If they've taken it on another device, and
// play has come round to them again, they mustn't fold over petals that they haven't seen.
export mutation fold(
  user: User,
  edit db: State,
  edit tx: Tx,
  seen: Seen<Turn>,
  lily: Lily,
  instruction: Instruction,
) {
  spec key = (seen.value.pond_id, seen.value.round_number)

  // A fair move is accepted, and no other.
  claim succeeds
    == (is_at(old db, user, key.0)
      and (old db).rounds.row(key) is some(was)
      and was.stage() is :folding
      and was.player_ids[0] == user.id
      and was.turn == seen.value.number
      and was.folds.count(earlier => earlier.lily == lily) < 6)

  // What's saved is the instruction that was chosen, around the lily that was chosen.
  claim if succeeds and (old db).rounds.row(key) is some(was) {
    db.rounds.row(key)?.folds == was.folds + [Fold { lily, author_id: user.id }]
      and identical(
        db.petals.row((key.0, key.1, was.folds.size)),
        some(Private(user.id, Petal { instruction })),
      )
  }

  Turn { pond_id, round_number, .. } = seen.value
  round = access.round_to_play(db, access.member(db, user, pond_id), round_number)
  seen.check_unchanged(
    round.current_turn(pond_id, round_number),
    message: "Play has moved on since you chose that. Look again before you fold.",
  )

  if round.is_full(lily) {
    fail calls.invalid("The {lily.name} lily already has all six petals.")
  }

  save_fold(edit db, (pond_id, round_number), round, lily, instruction, tx.now)
}

// Saves a petal as the work of the player whose turn it is.
pub fn save_fold(
  edit db: State,
  key: (Text, Int),
  round: Round,
  lily: Lily,
  instruction: Instruction,
  now: Moment,
) {
  petal = Private(round.player_ids[0], Petal { instruction })
  db.petals.insert((key.0, key.1, round.folds.size), petal)
  db.rounds.put(key, round.with_fold(lily, now))
}

// `turn` is none unless someone is keeping the round waiting.
pub data Overdue { turn: Turn? }

// A query that takes `now` is run every two seconds, so this is apart from the rest of the round.
export query overdue(user: User, db: State, now: Now, id: Text) -> Overdue {
  claim succeeds == is_at(db, user, id)

  member = access.member(db, user, id)
  if db.round_in_play(member.pond_id) is some(round) and round.late_player(now) is not none {
    return Overdue { turn: round.current_turn(id, db.latest_round(id)) }
  }

  Overdue { turn: none }
}

// For the countdown. A page mustn't follow this as it does other queries, or it would be sent a new
// result whenever anyone saved anything.
export query time_now(_user: User, now: Now) -> Moment { now }

export mutation pass_on(user: User, edit db: State, edit tx: Tx, seen: Seen<Turn>) {
  spec key = (seen.value.pond_id, seen.value.round_number)

  // A slow player can't hold the others up for good.
  claim succeeds
    == (is_at(old db, user, key.0)
      and (old db).rounds.row(key) is some(was)
      and was.stage() is :folding
      and was.player_ids[0] != user.id
      and was.player_ids.has(user.id)
      and was.turn == seen.value.number
      and tx.now >= was.turn_began + was.time_limit())
  claim if succeeds and (old db).rounds.row(key) is some(was) {
    db.rounds.row(key)?.player_ids.first() == was.player_ids[1]
  }

  Turn { pond_id, round_number, .. } = seen.value
  member = access.member(db, user, pond_id)
  round = access.round(db, member, round_number)
  seen.check_unchanged(
    round.current_turn(pond_id, round_number),
    message: "That turn has already ended.",
  )
  access.check_may_pass_on(member, round, tx.now)
  db.rounds.put((pond_id, round_number), round.with_next_turn(tx.now))
}
