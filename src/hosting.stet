// What the host chooses for the next round or match.
import calls
import server/backend { User }
import ../share/format { Format }
import ../share/grid { Pose, Square }
import ../share/lilies { Lily }
import ../share/pace { Pace }
import ../share/seats
import ./access
import ./pond { Pond }
import ./state { State }

// Moving and turning each start from the saved pose, since the host's screen may be behind.
export mutation float_lily(user: User, edit db: State, id: Text, lily: Lily, square: Square) {
  var pond = access.hosted_pond(db, user, id)
  pond.arrangement = pond.arrangement.moved(lily, Pose { ..pond.arrangement.pose(lily), square })
    else fail calls.invalid("A lily needs a square of its own, away from the bank.")
  db.ponds.put(id, pond)
}

export mutation turn_lily(user: User, edit db: State, id: Text, lily: Lily) {
  var pond = access.hosted_pond(db, user, id)
  pond.arrangement = pond.arrangement.moved(lily, pond.arrangement.pose(lily).turned_right())
    else panic("a lily that turns stays on its square")
  db.ponds.put(id, pond)
}

export mutation set_pace(user: User, edit db: State, id: Text, pace: Pace) {
  var pond = access.hosted_pond(db, user, id)
  pond.pace = pace
  db.ponds.put(id, pond)
}

export mutation set_format(user: User, edit db: State, id: Text, format: Format) {
  var pond = access.hosted_pond(db, user, id)
  pond.format = format
  db.ponds.put(id, pond)
}

export mutation set_frog(user: User, edit db: State, id: Text, has_frog: Bool) {
  // The host can send the frog away just when it's in no round or match, and those go on as they
  // were.
  claim if not has_frog and (old db).ponds.row(id) is some(was) and was.has_frog {
    succeeds == (was.member_ids.first() == user.id and not (old db).is_playing(id, "frog"))
  }

  claim if succeeds { db.ponds.row(id)?.has_frog == has_frog }
  claim identical(db, State { ..old db, ponds: db.ponds })

  pond = access.hosted_pond(db, user, id)
  if has_frog == pond.has_frog { return }
  if has_frog and pond.is_full() { fail calls.invalid("There's no room for the frog.") }
  if db.is_playing(id, seats.frog_id) {
    contest = if db.match_in_play(id) is none { "round" } else { "match" }
    fail calls.invalid("The frog is playing this {contest}. You can send it away afterward.")
  }

  db.ponds.put(id, Pond { ..pond, has_frog })
}
