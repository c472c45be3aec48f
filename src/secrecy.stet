// Proofs that a round's screen gives no secret away. Each asks for a round, changes a secret that
// the user mustn't know, and asks again. Nothing calls them.
import server/backend { User }
import server/private_rows { Private }
import ../share/round_view { RoundView }
import ./round { Petal, Spot }
import ./rounds
import ./state { State }

// A refusal could give a secret away too.
type Reply<E> = shown(RoundView) | refused(E)

fn reply<E>(ask: fn() -> RoundView fails E) -> Reply<E> {
  :shown(ask() catch refusal { return :refused(refusal) })
}

// Until the opening, it makes no difference what's on someone else's covered petal.
pub fn keeps_petal_secret(
  edit db: State,
  user: User,
  asked: (Text, Int),
  key: (Text, Int, Int),
  other: Petal,
) -> ProofOnly<Bool> fails nothing {
  claim result

  round = db.rounds.get((key.0, key.1)) else return proof_only(true)
  author_id = db.petals.get(key)?.owner else return proof_only(true)
  if author_id == user.id or round.stage() is :opened or round.is_outermost(key.2) {
    return proof_only(true)
  }

  before = reply(() => rounds.one(user, db, asked.0, asked.1))
  db.petals.put(key, Private(author_id, other))
  after = reply(() => rounds.one(user, db, asked.0, asked.1))
  proof_only(identical(before, after))
}

// Until the opening, it makes no difference where someone else's spot is.
pub fn keeps_spot_secret(
  edit db: State,
  user: User,
  asked: (Text, Int),
  key: (Text, Int, Text),
  other: Spot,
) -> ProofOnly<Bool> fails nothing {
  claim result

  round = db.rounds.get((key.0, key.1)) else return proof_only(true)
  player_id = db.spots.get(key)?.owner else return proof_only(true)
  if player_id == user.id or round.stage() is :opened { return proof_only(true) }

  before = reply(() => rounds.one(user, db, asked.0, asked.1))
  db.spots.put(key, Private(player_id, other))
  after = reply(() => rounds.one(user, db, asked.0, asked.1))
  proof_only(identical(before, after))
}
