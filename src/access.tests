import calls { Seen }
import server/access_test { Customer }
import server/request_search
import server/scenarios { move_clock }
import ../share/grid { Square }
import ../share/instruction { Instruction }
import ../share/lilies { Lily }
import ../share/round_view { Turn }
import ./account { joined }
import ./helpers/friends { Friends, playing }
import ./helpers/rivals { going_on, match_folds }
import ./hosting
import ./main { play }
import ./ponds
import ./turns

// This fails if a user can see or change what's another's. It finds each export by itself.
test "each route keeps users apart" with scenarios {
  set_time_limit(5m)
  access_test.run(play, name => set_up_users(name, goes_on: true), [
    :shared("/_calls/account/join"),
    :shared("/_calls/reset/*"),

    // A link works for whoever has it, and shows them the pond's name and its people.
    :shared("/_calls/invitations/look"),
    :shared_input("/_calls/invitations/accept", "code"),
  ])
}

// This is called for each of two users, on one server.
fn set_up_users(name: Str, goes_on: Bool) -> Customer {
  signed_out = joined("old-{name}")
  expect signed_out.post("/_calls/sign_out", "").status() == 204

  friends = playing([name, "friend-{name}"])
  (host, id) = (friends.host(), friends.pond_id)
  friends.admit(joined("gone-{name}"))
  friends.remove("gone-{name}")
  leaver = joined("left-{name}")
  friends.admit(leaver)
  for lily in Lily.all {
    host.send(Server.hosting.float_lily(id, lily, Square { column: 2 + Int(lily), row: 3 }))
    host.send(Server.hosting.turn_lily(id, lily))
  }

  for i, instruction in Instruction.all { friends.fold(Lily.all[i % 3], instruction) }
  move_clock(3m)
  friends.named(friends.order()[1]).send(friends.passing())

  start_a_match(friends, goes_on)
  removing = friends.removing("left-{name}")
  Customer {
    people: friends.people,
    refused: [(signed_out, "/_calls/account/my_name")],
    leavers: [(leaver, host.new_call(removing))],
  }
}

// The same friends start a match at another pond, and may go on to its second round. The search
// can't replay a whole round, whose order is shuffled, so model.tests generates what follows one.
fn start_a_match(friends: Friends, goes_on: Bool) {
  id = friends.host().send(Server.ponds.create("Duck Pond"))
  elsewhere = Friends { ..friends, pond_id: id }
  elsewhere.admit(friends.people[1])
  friends.host().send(Server.hosting.set_format(id, :match))
  _ = elsewhere.start()
  if not goes_on { return }

  // This sends fewer requests than `play_out`, since a set-up is run many times.
  order = elsewhere.order()
  for i, (lily, instruction) in match_folds {
    turn = Turn { pond_id: id, round_number: 1, number: i + 1 }
    friends.named(order[i % 2]).send(Server.turns.fold(Seen.of(turn), lily, instruction))
  }

  _ = friends.host().send(going_on(elsewhere, 1))
}

// This sends generated requests, moves the clock and restarts the server. It fails if one of them
// breaks a rule, panics or gets a 500.
test "no request breaks a rule" (seed: request_search.Seed) with scenarios {
  set_time_limit(5m)
  request_search.run(play, seed, name => set_up_users(name, goes_on: false))
}
