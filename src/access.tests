import server/access_test { Customer }
import server/scenarios { TestClient }
import ../share/lilies { Lily, first_arrangement }
import ./account { joined }
import ./hosting
import ./invitations
import ./ponds
import ./main { play }

// This fails if a user can see or change what's another's. It finds each export by itself.
test "each route keeps users apart" with scenarios {
  set_time_limit(5m)
  access_test.run(play, set_up_users, [
    :shared("/_calls/account/join"),
    :shared("/_calls/reset/*"),

    // A link works for whoever has it, and shows them the pond's name and its people.
    :shared("/_calls/invitations/look"),
    :shared_input("/_calls/invitations/accept", "code"),
  ])
}

// This is called for each of two users, on one server.
fn set_up_users(name: Str) -> Customer {
  (user, signed_out) = (joined(name), joined("old-{name}"))
  expect signed_out.post("/_calls/sign_out", "").status() == 204
  id = user.send(Server.ponds.create("{name}'s pond"))
  (friend, leaver) = (guest(user, id, "friend-{name}"), guest(user, id, "left-{name}"))
  leaver_id = copy user.send(Server.ponds.one(id)).people[2].id
  for lily in Lily.all {
    user.send(Server.hosting.float_lily(id, lily, first_arrangement.pose(lily).turned_right()))
  }

  Customer {
    people: [copy user, friend],
    refused: [(signed_out, "/_calls/account/my_name")],
    leavers: [(leaver, user.new_call(Server.invitations.remove(id, leaver_id)))],
  }
}

fn guest(host: TestClient, pond_id: Str, name: Str) -> TestClient {
  person = joined(name)
  _ = person.send(Server.invitations.accept(host.send(Server.ponds.one(pond_id)).invitation_code))
  person
}
