// Who may see and do what. Queries and mutations get their rows from these functions, and don't
// test the user themselves.
import calls
import server/backend { User }
import server/private_rows { Private }
import ../share/grid { Square }
import ../share/instruction { Instruction }
import ../share/seats
import ./allowance
import ./match { Match }
import ./pond { Pond }
import ./round { Petal, Round, Spot }
import ./state { State }

// Someone who belongs to a pond, and that pond. Only this module can make one, so nothing that
// takes a Member can skip the check.
pub check Member { pub readonly id: Text, pub readonly pond_id: Text, pub readonly pond: Pond }

pub spec fn is_at(db: State, user: User, pond_id: Str) -> Bool {
  db.ponds.row(pond_id) is some(saved) and saved.member_ids.has(user.id)
}

// A stranger is told the same whether or not the pond exists.
pub fn member(db: State, user: User, pond_id: Str) -> Member {
  claim succeeds == is_at(db, user, pond_id)
  claim if succeeds { result.id == user.id and result.pond_id == pond_id }
  claim if succeeds { identical(db.ponds.row(pond_id), some(result.pond)) }

  if db.ponds.get(pond_id) is some(pond) and pond.member_ids.has(user.id) {
    return Member { id: user.id, pond_id, pond }
  }

  fail calls.not_found("You aren't at this pond. To join it, ask a friend there for its link.")
}

// The frog's place at a pond. It's for the frog's own turns, so no query may call it.
pub fn frog(db: State, pond_id: Str) -> Member {
  pond = db.ponds.get(pond_id) else panic("a pond is never removed")
  Member { id: seats.frog_id, pond_id, pond }
}

pub fn Member.is_host(self) -> Bool { @pond.host_id() == @id }

// A pond for its host to change.
pub fn hosted_pond(db: State, user: User, pond_id: Str) -> Pond {
  claim succeeds == (db.ponds.row(pond_id)?.member_ids.first() == user.id)

  host = member(db, user, pond_id)
  if not host.is_host() { fail calls.forbidden("Only the pond's host can do that.") }
  host.pond
}

// Whoever has a pond's link may see its name and its people, and join it. Returns its id too.
pub fn invited_pond(db: State, code: Str) -> (Text, Pond) {
  db.ponds.find(it => it.invitation, code)
    else fail calls.not_found("This link doesn't work any more. Ask your friend for a new one.")
}

// The user's place at each of their ponds, newest first.
pub fn memberships(db: State, user: User) -> List<Member> {
  claim every it in result {
    it.id == user.id
      and it.pond.member_ids.has(user.id)
      and identical(db.ponds.row(it.pond_id), some(it.pond))
  }

  claim every id: Text {
    if is_at(db, user, id) {
      any it in result { it.pond_id == id }
    }
  }

  found = db.ponds.all_with_key(it => it.member, user.id).reversed().to_list()
  found.map(((pond_id, pond)) => Member { id: user.id, pond_id, pond })
}

pub spec fn has_allowance(db: State, user: User, now: Moment, count: Int) -> Bool {
  allowance.with_more(db.tallies.row(user.id), now, count) is not none
}

// Counts a new pond, a round or all of a match's rounds against the user, or refuses them.
pub fn spend_allowance(edit db: State, user: User, now: Moment, count: Int) {
  most = allowance.most.with_commas()
  tally = allowance.with_more(db.tallies.get(user.id), now, count) else fail calls.invalid(
    if count == 1 {
      "You've made {most} ponds and rounds in a day, which is the most. Try again tomorrow."
    } else {
      "This match's {count} rounds would take you past {most} ponds and rounds in a day, which is the most. Try again tomorrow."
    }
  )
  db.tallies.put(user.id, tally)
}

// ## Rounds
// Every member may see a round's public part. Only the functions here can look inside its secrets.

pub fn round(db: State, member: Member, number: Int) -> Round {
  claim succeeds == (db.rounds.row((member.pond_id, number)) is not none)
  claim if succeeds {
    identical(db.rounds.row((member.pond_id, number)), some(result))
  }

  db.rounds.get((member.pond_id, number))
    else fail calls.not_found("That round hasn't been played.")
}

// Each of the pond's rounds with its number, from the first.
pub fn rounds(db: State, member: Member) -> List<(Int, Round)> {
  claim every (number, it) in result {
    identical(db.rounds.row((member.pond_id, number)), some(it))
  }

  claim every number: Int {
    if db.rounds.row((member.pond_id, number)) is some(it) { result.has((number, it)) }
  }

  db.rounds.all().under(member.pond_id).to_list().map(((key, it)) => (key.1, it))
}

// Everyone who was dealt into a round. It forgets those who go, but their spots are kept.
pub fn dealt_ids(db: State, member: Member, number: Int) -> List<Text> {
  claim every id: Text {
    result.has(id) == (db.spots.row((member.pond_id, number, id)) is not none)
  }

  claim result.all_distinct(id => id) and result.strictly_sorted((a, b) => a < b)

  db.spots.all().under((member.pond_id, number)).keys().map(key => key.2).sorted()
}

// A round in which it's this member's turn.
pub fn round_to_play(db: State, member: Member, number: Int) -> Round {
  current = round(db, member, number)
  player_id = current.whose_turn() else fail calls.invalid("This round is over.")
  if player_id != member.id { fail calls.forbidden("It isn't your turn.") }
  current
}

pub fn check_may_pass_on(member: Member, current: Round, now: Moment) {
  player_id = current.whose_turn() else fail calls.invalid("This round is over.")
  if player_id == member.id or not current.player_ids.has(member.id) {
    fail calls.forbidden("Only another player in the round can pass a turn on.")
  }

  if current.late_player(now) is none { fail calls.invalid("Their time isn't up yet.") }
}

// Returns a player's landing spot, or none if it's hidden from this member.
pub fn spot(db: State, member: Member, number: Int, player_id: Str) -> Square? {
  claim (result is not none)
    == (db.rounds.row((member.pond_id, number)) is some(played)
      and db.spots.row((member.pond_id, number, player_id)) is some(secret)
      and (secret.owner == member.id or played.stage() is :opened))
  claim if result is some(square) {
    db.spots.row((member.pond_id, number, player_id)) is some(secret)
      and identical(secret, Private(secret.owner, Spot { square }))
  }

  current = try db.rounds.get((member.pond_id, number))
  stored = try db.spots.get((member.pond_id, number, player_id))
  is_public = current.stage() is :opened
  stored.read(private_rows.read_as(if is_public { stored.owner } else { member.id }))?.square
}

// Returns what's written on a petal, or none if it's hidden from this member.
pub fn petal(db: State, member: Member, number: Int, position: Int) -> Instruction? {
  claim (result is not none)
    == (db.rounds.row((member.pond_id, number)) is some(played)
      and db.petals.row((member.pond_id, number, position)) is some(secret)
      and (secret.owner == member.id or played.stage() is :opened or played.is_outermost(position)))
  claim if result is some(instruction) {
    db.petals.row((member.pond_id, number, position)) is some(secret)
      and identical(secret, Private(secret.owner, Petal { instruction }))
  }

  current = try db.rounds.get((member.pond_id, number))
  stored = try db.petals.get((member.pond_id, number, position))
  is_public = current.stage() is :opened or current.is_outermost(position)
  stored.read(private_rows.read_as(if is_public { stored.owner } else { member.id }))?.instruction
}

// ## Matches

// Each of the pond's matches with its number, from the first.
pub fn matches(db: State, member: Member) -> List<(Int, Match)> {
  claim every (number, it) in result {
    identical(db.matches.row((member.pond_id, number)), some(it))
  }

  claim every number: Int {
    if db.matches.row((member.pond_id, number)) is some(it) { result.has((number, it)) }
  }

  db.matches.all().under(member.pond_id).to_list().map(((key, it)) => (key.1, it))
}

// The match that a round belongs to, and its number. A single round has none.
pub fn match_of(db: State, member: Member, round_number: Int) -> (Int, Match)? {
  claim if result is some((number, it)) {
    identical(db.matches.row((member.pond_id, number)), some(it)) and it.has_round(round_number)
  } else {
    every number: Int {
      db.matches.row((member.pond_id, number))?.has_round(round_number) != true
    }
  }

  (key, found) = try db.matches.find(it => it.round, (member.pond_id, round_number))
  (key.1, found)
}

// The same, for someone who is still in that match.
pub fn match_to_play(db: State, member: Member, round_number: Int) -> (Int, Match) {
  (number, found) = match_of(db, member, round_number)
    else fail calls.not_found("That round isn't part of a match.")
  if not found.has_player(member.id) {
    fail calls.forbidden("Only a player who is still in the match can start its next round.")
  }

  (number, found)
}
