// Proofs that no query gives a secret away. Each asks the same thing of two States that differ only
// in secrets that the user mustn't know, and gets the same reply. Nothing calls them.
import server/backend { Now, User }
import server/private_rows { Private }
import ../share/lilies { Lily }
import ./access { Member }
import ./account
import ./endings
import ./invitations
import ./match { Match }
import ./matches
import ./ponds
import ./round { Petal, Round, Spot }
import ./rounds
import ./scorecards
import ./scores
import ./state { State }
import ./turns
import ./viewing

// `other` is `db` with any of the spots and petals that are hidden from this person rewritten.
pub spec fn differ_only_in_secrets(db: State, other: State, viewer_id: Str) -> Bool {
  identical(other, State { ..db, spots: other.spots, petals: other.petals })
    and (every key: (Text, Int, Text) {
      identical(other.spots.row(key), db.spots.row(key))
        or (other.spots.row(key)?.owner == db.spots.row(key)?.owner
          and is_hidden_spot(db, key, viewer_id))
    })
    and every key: (Text, Int, Int) {
      identical(other.petals.row(key), db.petals.row(key))
        or (other.petals.row(key)?.owner == db.petals.row(key)?.owner
          and is_hidden_petal(db, key, viewer_id))
    }
}

// It's someone else's, and its round hasn't opened.
spec fn is_hidden_spot(db: State, key: (Text, Int, Text), viewer_id: Str) -> Bool {
  db.spots.row(key)?.owner != viewer_id and db.rounds.row((key.0, key.1))?.stage() != :opened
}

// It's someone else's, it's covered, and its round hasn't opened.
spec fn is_hidden_petal(db: State, key: (Text, Int, Int), viewer_id: Str) -> Bool {
  db.petals.row(key)?.owner != viewer_id
    and db.rounds.row((key.0, key.1)) is some(round)
    and round.stage() is not :opened
    and not round.is_outermost(key.2)
}

// These two show that the definition above is wide enough: any one secret can be anything else.
pub fn any_petal_will_do(
  edit db: State,
  viewer_id: Str,
  key: (Text, Int, Int),
  other: Petal,
) -> ProofOnly<Bool> {
  claim result

  round = db.rounds.get((key.0, key.1)) else return proof_only(true)
  author_id = db.petals.get(key)?.owner else return proof_only(true)
  if author_id == viewer_id or round.stage() is :opened or round.is_outermost(key.2) {
    return proof_only(true)
  }

  db.petals.put(key, Private(author_id, other))
  proof_only(differ_only_in_secrets(old db, db, viewer_id))
}

pub fn any_spot_will_do(
  edit db: State,
  viewer_id: Str,
  key: (Text, Int, Text),
  other: Spot,
) -> ProofOnly<Bool> {
  claim result

  round = db.rounds.get((key.0, key.1)) else return proof_only(true)
  player_id = db.spots.get(key)?.owner else return proof_only(true)
  if player_id == viewer_id or round.stage() is :opened { return proof_only(true) }

  db.spots.put(key, Private(player_id, other))
  proof_only(differ_only_in_secrets(old db, db, viewer_id))
}

// ## The queries
// `turns.time_now` isn't given the State, so it needs no proof.

// A refusal could give a secret away too.
type Reply<T, E> = shown(T) | refused(E)

fn reply<T, E>(ask: fn() -> T fails E) -> Reply<T, E> {
  :shown(ask() catch refusal { return :refused(refusal) })
}

pub fn a_round_keeps_secrets(
  db: State,
  other: State,
  user: User,
  id: Text,
  number: Int,
) -> ProofOnly<Bool> fails nothing {
  proved require differ_only_in_secrets(db, other, user.id)
  claim result

  proof same_views(db, other, user.id)
  real = reply(() => rounds.one(user, db, id, number))
  imagined = reply(() => rounds.one(user, other, id, number))
  proof_only(identical(real, imagined))
}

pub fn my_ponds_keep_secrets(db: State, other: State, user: User) -> ProofOnly<Bool> fails nothing {
  proved require differ_only_in_secrets(db, other, user.id)
  claim result

  proof same_views(db, other, user.id)
  prove every member in access.memberships(db, user) {
    if ponds.listed(db, member) returns a and ponds.listed(other, member) returns b {
      identical(a, b)
    }
  }

  real = reply(() => ponds.mine(user, db))
  imagined = reply(() => ponds.mine(user, other))
  proof_only(identical(real, imagined))
}

pub fn the_scores_keep_secrets(db: State, other: State, user: User, id: Text) -> ProofOnly<Bool>
    fails nothing {
  proved require differ_only_in_secrets(db, other, user.id)
  claim result

  prove every member: Member {
    if member.id == user.id
        and endings.all_finishes(db, member) returns a
        and endings.all_finishes(other, member) returns b {
      identical(a, b)
    }
  } by {
    same_finishes(db, other, member)
  }

  prove every member: Member {
    if member.id == user.id
        and scorecards.all_scorecards(db, member) returns a
        and scorecards.all_scorecards(other, member) returns b {
      identical(a, b)
    }
  } by {
    same_scorecards(db, other, member)
  }

  real = reply(() => scores.of_pond(user, db, id))
  imagined = reply(() => scores.of_pond(user, other, id))
  proof_only(identical(real, imagined))
}

pub fn a_scorecard_keeps_secrets(
  db: State,
  other: State,
  user: User,
  id: Text,
  round_number: Int,
) -> ProofOnly<Bool> fails nothing {
  proved require differ_only_in_secrets(db, other, user.id)
  claim result

  prove every member: Member, number: Int, it: Match {
    if member.id == user.id
        and scorecards.scorecard_for(db, member, number, it) returns a
        and scorecards.scorecard_for(other, member, number, it) returns b {
      identical(a, b)
    }
  } by {
    same_scorecard(db, other, member, number, it)
  }

  real = reply(() => matches.of_round(user, db, id, round_number))
  imagined = reply(() => matches.of_round(user, other, id, round_number))
  proof_only(identical(real, imagined))
}

pub fn the_other_queries_keep_secrets(
  db: State,
  other: State,
  user: User,
  now: Now,
  id: Text,
) -> ProofOnly<Bool> fails nothing {
  proved require differ_only_in_secrets(db, other, user.id)
  claim result

  real = (
    reply(() => ponds.one(user, db, id)),
    reply(() => turns.overdue(user, db, now, id)),
    reply(() => invitations.look(user, db, id)),
    reply(() => account.my_name(user, db)),
  )
  imagined = (
    reply(() => ponds.one(user, other, id)),
    reply(() => turns.overdue(user, other, now, id)),
    reply(() => invitations.look(user, other, id)),
    reply(() => account.my_name(user, other)),
  )
  proof_only(identical(real, imagined))
}

// ## Steps toward those proofs

proof fn same_lily(db: State, other: State, member: Member, number: Int, round: Round, lily: Lily) {
  require differ_only_in_secrets(db, other, member.id)
  require identical(db.rounds.row((member.pond_id, number)), some(round))

  spec a = viewing.folded_lily(db, member, number, round, lily)
  spec b = viewing.folded_lily(other, member, number, round, lily)
  claim identical(a, b)

  prove every position: Int {
    access.petal(db, member, number, position) == access.petal(other, member, number, position)
  }

  prove every layer, petal in a.petals { petal == b.petals[layer] }
}

proof fn same_view(db: State, other: State, member: Member, number: Int, round: Round) {
  require differ_only_in_secrets(db, other, member.id)
  require identical(db.rounds.row((member.pond_id, number)), some(round))

  spec a = viewing.round_for(db, member, number, round)
  spec b = viewing.round_for(other, member, number, round)
  claim identical(a, b)

  prove every id: Text {
    access.spot(db, member, number, id) == access.spot(other, member, number, id)
  }

  prove every seat, player in a.players { player == b.players[seat] }
  prove every i, folded in a.lilies { folded == b.lilies[i] } by {
    same_lily(db, other, member, number, round, Lily.all[i])
  }
}

proof fn same_views(db: State, other: State, viewer_id: Str) {
  require differ_only_in_secrets(db, other, viewer_id)
  claim every member: Member, number: Int, round: Round {
    if member.id == viewer_id and identical(db.rounds.row((member.pond_id, number)), some(round)) {
      identical(
        viewing.round_for(db, member, number, round),
        viewing.round_for(other, member, number, round),
      )
    }
  } by {
    same_view(db, other, member, number, round)
  }
}

proof fn same_finishes(db: State, other: State, member: Member) {
  require differ_only_in_secrets(db, other, member.id)
  claim if endings.all_finishes(db, member) returns a
      and endings.all_finishes(other, member) returns b {
    identical(a, b)
  }

  prove identical(access.rounds(db, member), access.rounds(other, member))
  prove every (number, round) in access.rounds(db, member) {
    if endings.finishes_in(db, member, number, round) returns a
        and endings.finishes_in(other, member, number, round) returns b {
      identical(a, b)
    }
  } by {
    same_finishes_in(db, other, member, number, round)
  }
}

proof fn same_finishes_in(db: State, other: State, member: Member, number: Int, round: Round) {
  require differ_only_in_secrets(db, other, member.id)
  require identical(db.rounds.row((member.pond_id, number)), some(round))

  claim if endings.finishes_in(db, member, number, round) returns a
      and endings.finishes_in(other, member, number, round) returns b {
    identical(a, b)
  }

  same_view(db, other, member, number, round)
  if endings.placings_in(db, member, number, round) returns a
      and endings.placings_in(other, member, number, round) returns b {
    prove identical(a, b)
  }

  if access.dealt_ids(db, member, number) returns a
      and access.dealt_ids(other, member, number) returns b {
    same_members_sorted(a, b, (first, second) => first < second)
  }
}

proof fn same_scorecards(db: State, other: State, member: Member) {
  require differ_only_in_secrets(db, other, member.id)
  claim if scorecards.all_scorecards(db, member) returns a
      and scorecards.all_scorecards(other, member) returns b {
    identical(a, b)
  }

  prove identical(access.matches(db, member), access.matches(other, member))
  prove every (number, it) in access.matches(db, member) {
    if scorecards.scorecard_for(db, member, number, it) returns a
        and scorecards.scorecard_for(other, member, number, it) returns b {
      identical(a, b)
    }
  } by {
    same_scorecard(db, other, member, number, it)
  }
}

proof fn same_scorecard(db: State, other: State, member: Member, number: Int, it: Match) {
  require differ_only_in_secrets(db, other, member.id)
  claim if scorecards.scorecard_for(db, member, number, it) returns a
      and scorecards.scorecard_for(other, member, number, it) returns b {
    identical(a, b)
  }

  prove every round_number: Int, round: Round {
    if identical(db.rounds.row((member.pond_id, round_number)), some(round))
        and endings.finishes_in(db, member, round_number, round) returns a
        and endings.finishes_in(other, member, round_number, round) returns b {
      identical(a, b)
    }
  } by {
    same_finishes_in(db, other, member, round_number, round)
  }

  if scorecards.finished_rounds(db, member, it) returns a
      and scorecards.finished_rounds(other, member, it) returns b {
    prove identical(a, b)
  }
}
