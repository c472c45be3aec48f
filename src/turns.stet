// Taking a turn.
import calls { Seen }
import server/backend { Tx, User }
import server/private_rows { Private }
import ../share/instruction { Instruction }
import ../share/lilies { Lily }
import ../share/round_view { Turn }
import ./access
import ./round { Petal }
import ./state { State }

// `seen` is the turn that was on the player's screen. If they've taken it on another device, and
// play has come round to them again, they mustn't fold over petals that they haven't seen.
export mutation fold(
  user: User,
  edit db: State,
  seen: Seen<Turn>,
  lily: Lily,
  instruction: Instruction,
) {
  Turn { pond_id, round_number, .. } = seen.value
  round = access.round_to_play(db, access.member(db, user, pond_id), round_number)
  seen.check_unchanged(
    Turn { pond_id, round_number, number: round.turn },
    message: "Play has moved on since you chose that. Look again before you fold.",
  )

  if round.is_full(lily) {
    fail calls.invalid("The {lily.name} lily already has all six petals.")
  }

  db.petals.insert((pond_id, round_number, round.folds.size), Private(user.id, Petal {
    instruction,
  }))

  db.rounds.put((pond_id, round_number), round.with_fold(lily))
}
