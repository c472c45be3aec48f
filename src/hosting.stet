// What the host chooses for the next round or match.
import calls
import server/backend { User }
import ../share/format { Format }
import ../share/grid { Pose, Square }
import ../share/lilies { Lily }
import ../share/pace { Pace }
import ../share/seats
import ./access
import ./pond { Pond }
import ./state { State }

// Moving and turning each start from the saved pose, since the host's screen may be behind.
export mutation float_lily(user: User, edit db: State, id: Text, lily: Lily, square: Square) {
  var pond = access.hosted_pond(db, user, id)
  pond.arrangement = pond.arrangement.moved(lily, Pose { ..pond.arrangement.pose(lily), square })
    else fail calls.invalid("A lily needs a square of its own, away from the bank.")
  db.ponds.put(id, pond)
}

export mutation turn_lily(user: User, edit db: State, id: Text, lily: Lily) {
  var pond = access.hosted_pond(db, user, id)
  pond.arrangement = pond.arrangement.moved(lily, pond.arrangement.pose(lily).turned_right())
    else panic("a lily that turns stays on its square")
  db.ponds.put(id, pond)
}

export mutation set_pace(user: User, edit db: State, id: Text, pace: Pace) {
  var pond = access.hosted_pond(db, user, id)
  pond.pace = pace
  db.ponds.put(id, pond)
}

export mutation set_format(user: User, edit db: State, id: Text, format: Format) {
  var pond = access.hosted_pond(db, user, id)
  pond.format = format
  db.ponds.put(id, pond)
}

export mutation set_frog(user: User, edit db: State, id: Text, has_frog: Bool) {
  pond = access.hosted_pond(db, user, id)
  if has_frog == pond.has_frog { return }
  if has_frog and pond.is_full() { fail calls.invalid("There's no room for the frog.") }
  if db.match_in_play(id) is some(current) and current.has_player(seats.frog_id) {
    fail calls.invalid("A match is being played. You can send the frog away afterward.")
  }

  if db.is_playing(id, seats.frog_id) {
    fail calls.invalid("The frog is playing this round. You can send it away afterward.")
  }

  db.ponds.put(id, Pond { ..pond, has_frog })
}
