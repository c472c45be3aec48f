// What the host chooses for the next round.
import calls
import server/backend { User }
import ../share/grid { Pose }
import ../share/lilies { Lily }
import ../share/pace { Pace }
import ./access
import ./state { State }

export mutation float_lily(user: User, edit db: State, id: Text, lily: Lily, pose: Pose) {
  var pond = access.hosted_pond(db, user, id)
  pond.arrangement = pond.arrangement.moved(lily, pose)
    else fail calls.invalid("A lily needs a square of its own, away from the bank.")
  db.ponds.put(id, pond)
}

export mutation set_pace(user: User, edit db: State, id: Text, pace: Pace) {
  var pond = access.hosted_pond(db, user, id)
  pond.pace = pace
  db.ponds.put(id, pond)
}
