// Joining a pond by its link, and leaving it.
import calls
import server/backend { Tx, User }
import ../share/seats
import ./access
import ./account
import ./state { State }

// What a link shows before it's accepted. `pond_id` is only given to someone who has joined.
pub data Invitation { pond_name: Text, member_names: List<Text>, is_full: Bool, pond_id: Text? }

export query look(user: User, db: State, code: Text) -> Invitation {
  (id, pond) = access.invited_pond(db, code)
  Invitation {
    pond_name: pond.name,
    member_names: pond.player_ids().map(member_id => account.name_at(db, id, member_id)),
    is_full: pond.is_full(),
    pond_id: if pond.member_ids.has(user.id) { id } else { none },
  }
}

// Returns the pond's id. Accepting twice does no harm.
export mutation accept(user: User, edit db: State, code: Text) -> Text {
  claim if succeeds {
    access.is_at(db, user, result) and (old db).ponds.row(result)?.invitation_code == code
  }

  (id, pond) = access.invited_pond(db, code)
  if pond.member_ids.has(user.id) { return id }
  if pond.is_full() {
    fail calls.invalid("This pond is full. It has room for {seats.most}.")
  }

  db.ponds.put(id, pond.with_member(user.id))
  db.parting_names.remove((id, user.id))
  id
}

export mutation replace_link(user: User, edit db: State, edit tx: Tx, id: Text) {
  var pond = access.hosted_pond(db, user, id)
  pond.invitation_code = tx.new_id()
  db.ponds.put(id, pond)
}

export mutation leave(user: User, edit db: State, edit tx: Tx, id: Text) {
  claim succeeds == access.is_at(old db, user, id)
  claim not access.is_at(db, user, id)

  member = access.member(db, user, id)
  db.ponds.put(id, member.pond.without_member(user.id))
  keep_name(edit db, id, user.id)
  take_out_of_play(edit db, id, user.id, tx.now)
}

// This also replaces the link, which the person who is removed has seen.
export mutation remove(user: User, edit db: State, edit tx: Tx, id: Text, member_id: Text) {
  hosted = access.hosted_pond(db, user, id)
  if not hosted.member_ids.has(member_id) { fail calls.invalid("They've already left the pond.") }

  // Otherwise the host could win by removing their rivals.
  if db.is_playing(id, member_id) and db.round_in_play(id)?.late_player(tx.now) != member_id {
    contest = if db.match_in_play(id) is none { "round" } else { "match" }
    fail calls.invalid(
      "They're playing this {contest}. You can remove them after it, or if their time runs out."
    )
  }

  var pond = hosted.without_member(member_id)
  pond.invitation_code = tx.new_id()
  db.ponds.put(id, pond)
  keep_name(edit db, id, member_id)
  take_out_of_play(edit db, id, member_id, tx.now)
}

// Otherwise someone who has gone could still write to the pond, by renaming themselves.
fn keep_name(edit db: State, pond_id: Text, user_id: Text) {
  name = db.names.get(user_id) else panic("joining saves a name")
  db.parting_names.put((pond_id, user_id), name)
}

fn take_out_of_play(edit db: State, pond_id: Text, player_id: Text, now: Moment) {
  if db.match_in_play(pond_id) is some(current) and current.has_player(player_id) {
    db.matches.put((pond_id, db.latest_match(pond_id)), current.without_player(player_id))
  }

  round = db.round_in_play(pond_id) else return
  if not round.player_ids.has(player_id) { return }
  db.rounds.put((pond_id, db.latest_round(pond_id)), round.without_player(player_id, now))
}
