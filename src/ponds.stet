// Making a pond, and looking at one's own.
import server/backend { Tx, User }
import ../share/format { Format }
import ../share/lilies { Arrangement }
import ../share/pace { Pace }
import ../share/round_view { RoundView }
import ./access { Member }
import ./account
import ./pond { Pond, PondName }
import ./state { State }
import ./viewing

// How many of its rounds the match that's in play has begun, and how many it has in all. Its pace
// is the one that it began with.
pub data Progress { begun: Int, length: Int, pace: Pace }

fn progress(db: State, member: Member) -> Progress? {
  current = try db.match_in_play(member.pond_id)
  Progress { begun: current.orders.size, length: current.length(), pace: current.pace }
}

// `round` is the pond's latest, if it has had one.
pub data ListedPond {
  key id: Text,
  name: Text,
  member_names: List<Text>,
  round: RoundView?,
  match_in_play: Progress?,
}

// Those where it's the user's turn come first, and otherwise the newest do.
export query mine(user: User, db: State) -> List<ListedPond> {
  claim if succeeds {
    every pond in result { access.is_at(db, user, pond.id) }
  }

  claim if succeeds {
    every id: Text {
      if access.is_at(db, user, id) {
        any pond in result { pond.id == id }
      }
    }
  }

  access.memberships(db, user)
    .map(member => listed(db, member))
    .sorted_by(pond => pond.round?.is_your_turn() != true)
}

pub fn listed(db: State, member: Member) -> ListedPond {
  number = db.latest_round(member.pond_id)
  ListedPond {
    id: member.pond_id,
    name: member.pond.name,
    member_names: member.pond.player_ids().map(id => account.name_at(db, member.pond_id, id)),
    round: db.rounds.get((member.pond_id, number))
      .map(round => viewing.round_for(db, member, number, round)),
    match_in_play: progress(db, member),
  }
}

pub data Person {
  key id: Text,
  name: Text,
  is_you: Bool,
  is_host: Bool,

  // They're in a round or a match that hasn't ended. Unlike the pond's `is_playing`, this is true
  // between a match's rounds, and false for someone who is only watching.
  is_playing: Bool,
}

// `is_host` says whether the person who asked is.
pub data PondView {
  id: Text,
  name: Text,
  invitation_code: Text,
  people: List<Person>,
  arrangement: Arrangement,
  pace: Pace,
  format: Format,
  is_host: Bool,
  latest_round: Int,

  // The latest round is being played, whoever is in it. Unlike a person's `is_playing`, this is
  // false between a match's rounds.
  is_playing: Bool,
  is_your_turn: Bool,
  match_in_play: Progress?,
}

export query one(user: User, db: State, id: Text) -> PondView {
  claim succeeds == access.is_at(db, user, id)

  member = access.member(db, user, id)
  PondView {
    id,
    name: member.pond.name,
    invitation_code: member.pond.invitation_code,
    people: member.pond.player_ids().map(member_id => person(db, member, member_id)),
    arrangement: member.pond.arrangement,
    pace: member.pond.pace,
    format: member.pond.format,
    is_host: member.is_host(),
    latest_round: db.latest_round(id),
    is_playing: db.round_in_play(id) is not none,
    is_your_turn: db.round_in_play(id)?.whose_turn() == member.id,
    match_in_play: progress(db, member),
  }
}

fn person(db: State, viewer: Member, id: Str) -> Person {
  Person {
    id,
    name: account.name_at(db, viewer.pond_id, id),
    is_you: id == viewer.id,
    is_host: viewer.pond.host_id() == id,
    is_playing: db.is_playing(viewer.pond_id, id),
  }
}

// Returns the new pond's id.
export mutation create(user: User, edit db: State, edit tx: Tx, name: PondName) -> Text {
  claim succeeds == access.has_allowance(old db, user, tx.now, 1)

  access.spend_allowance(edit db, user, tx.now, 1)
  id = tx.new_id()
  db.ponds.insert(id, Pond { name, invitation_code: tx.new_id(), member_ids: [user.id] })
  id
}
