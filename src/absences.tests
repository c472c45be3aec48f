// What happens to a round when a player is slow, or leaves.
import tasks
import test_tabs { css }
import server/scenarios { becomes_true, move_clock, wait }
import ../share/pace { Pace }
import ./account { joined }
import ./helpers/friends { Friends, gather, playing }
import ./helpers/screens { clock }
import ./hosting
import ./main { play }
import ./turns

with scenarios

// Has the others fold until it's this player's turn.
fn play_until_turn_of(friends: Friends, name: Str) {
  while friends.order()[0] != name { friends.fold(:pink, :left) }
}

test "a turn can be passed on once its time is up, and the next has a full time of its own" {
  play(() => {
    friends = gather(["ann", "bo", "cy"])
    (pace, limit) = each((Pace.brisk, 2m), (Pace.leisurely, 24h))
    friends.host().send(Server.hosting.set_pace(friends.pond_id, pace))
    _ = friends.start()
    [slow, second, third] = friends.order() else never

    move_clock(limit - 5s)
    expect friends.named(third).send(friends.passing()) fails e
      and e.message == "Their time isn't up yet."
    move_clock(5s)
    friends.named(third).send(friends.passing())
    expect friends.order() == [second, third, slow] and friends.round().petal_count() == 0
    expect friends.named(third).send(friends.passing()) fails e
      and e.message == "Their time isn't up yet."
  })
}

test "a late player can still fold, and that restarts the clock" {
  play(() => {
    friends = playing(["ann", "bo"])
    late = friends.next_player()
    move_clock(1h)
    friends.fold(:gold, :drift)
    expect late.send(friends.passing()) fails e and e.message == "Their time isn't up yet."
  })
}

test "the host can't hurry a round that has begun, and nobody else sets the pace" {
  play(() => {
    friends = gather(["ann", "bo"])
    friends.host().send(Server.hosting.set_pace(friends.pond_id, :leisurely))
    _ = friends.start()
    hurrying = Server.hosting.set_pace(friends.pond_id, :brisk)
    expect friends.named("bo").send(hurrying) fails e and e.kind is :forbidden
    friends.host().send(hurrying)
    play_until_turn_of(friends, "bo")
    move_clock(1h)
    expect friends.host().send(friends.passing()) fails e
      and e.message == "Their time isn't up yet."
  })
}

test "only another player can pass a turn on" {
  play(() => {
    (friends, late) = (playing(["ann", "bo"]), joined("cy"))
    move_clock(1h)
    expect late.send(friends.passing()) fails e and e.kind is :not_found
    expect late.send(Server.turns.overdue(friends.pond_id)) fails e and e.kind is :not_found
    friends.admit(late)
    expect late.send(friends.passing()) fails e and e.kind is :forbidden
    expect friends.next_player().send(friends.passing()) fails e and e.kind is :forbidden
  })
}

test "if a late fold races two passes, just one of them counts" {
  play(() => {
    friends = playing(["ann", "bo", "cy"])
    order = friends.order()
    move_clock(1h)
    attempts = [friends.folding(:pink, :drift), friends.passing(), friends.passing()]
    simulate(only: [], () => {
      replies = tasks.map_index(3, i => friends.named(order[i]).post_call(attempts[i]))
      expect replies.count(reply => reply.status() == 200) == 1
      expect friends.order() == [order[1], order[2], order[0]]
    })
  })
}

test "the host can remove a player from a round only when that player's time is up" {
  play(() => {
    friends = playing(["ann", "bo", "cy"])
    play_until_turn_of(friends, "bo")
    [remove_bo, remove_cy] = ["bo", "cy"].map(name => friends.removing(name)) else never
    expect friends.host().send(remove_bo) fails e and e.message.starts_with("They're playing")
    move_clock(1h)
    expect friends.host().send(remove_cy) fails e and e.message.starts_with("They're playing")
    friends.host().send(remove_bo)
    expect friends.order().sorted() == ["ann", "cy"]
  })
}

test "a player who leaves keeps their petals in the round, and can't win it by coming back" {
  play(() => {
    friends = playing(["ann", "bo", "cy"])
    play_until_turn_of(friends, "bo")
    friends.fold(:gold, :glide)
    before = friends.round()
    move_clock(1m)
    friends.leave("bo")
    friends.rejoin("bo")

    after = friends.round()
    expect after.lilies == before.lilies and after.players == before.players[..2]
    expect after.turn == before.turn and after.deadline == before.deadline
  })
}

test "leaving after the opening doesn't change who won" {
  play(() => {
    friends = playing(["ann", "bo"])
    friends.finish()
    before = friends.round()
    friends.leave("bo")
    expect friends.round() == before
  })
}

test "a round with one player left is called off, and keeps its secrets" with test_tabs {
  play(() => {
    friends = playing(["ann", "bo"])
    play_until_turn_of(friends, "bo")
    friends.fold(:gold, :glide)
    friends.fold(:gold, :left)
    tab = friends.round_tab("ann")
    friends.leave("bo")
    expect becomes_true(2s, () => tab.is_visible("Round 1 was called off"))
    expect friends.round().lily(:gold).petals[0].instruction is none
    expect friends.host().send(friends.folding(:white, :left)) fails e
      and e.message == "This round is over."

    friends.admit(joined("cy"))
    expect friends.start() == 2
  })
}

test "the page offers to pass a turn on when its time is up" with test_tabs {
  play(() => {
    friends = playing(["ann", "bo"])
    play_until_turn_of(friends, "bo")
    (host, slow) = (friends.round_tab("ann"), friends.round_tab("bo"))
    wait(110s)
    expect not host.is_visible("Pass the turn on") and not host.is_visible("Remove bo")
    expect becomes_true(15s, () => host.is_visible("Remove bo"))
    expect becomes_true(5s, () => slow.has_text(css(".clock"), "Your time is up"))
    wait(1s)
    host.click("Pass the turn on")
    expect host.is_visible("Your turn") and clock(host) == "2:00 left"
  })
}

// Waits until this much of the current turn is left.
fn wait_until_left(friends: Friends, left: Duration) {
  deadline = friends.round().deadline
  wait(deadline - left - Clock.now())
}

test "a brisk turn counts down its seconds, and the next begins afresh" with test_tabs {
  play(() => {
    friends = playing(["ann", "bo"])
    tab = friends.round_tab("ann")
    for (left, reading) in [(107s, "1:47"), (106.1s, "1:47"), (105.9s, "1:46"), (5.5s, "0:06")] {
      wait_until_left(friends, left)
      expect clock(tab) == "{reading} left"
    }

    friends.fold(:pink, :drift)
    expect becomes_true(1s, () => clock(tab) == "2:00 left")
    wait_until_left(friends, 59.5s)
    expect clock(tab) == "1:00 left"
  })
}

test "a leisurely turn only counts down its last two minutes" with test_tabs {
  play(() => {
    friends = gather(["ann", "bo"])
    friends.host().send(Server.hosting.set_pace(friends.pond_id, :leisurely))
    _ = friends.start()
    tab = friends.round_tab("ann")
    expect clock(tab) == "Time runs out in 23 hours"

    tab.close()
    move_clock(24h - 3m)
    later = friends.round_tab("ann")
    wait_until_left(friends, 120.5s)
    expect clock(later) == "Time runs out in 2 minutes"
    wait(1s)
    expect clock(later) == "2:00 left"
  })
}

test "only the server says that time is up" with test_tabs {
  play(() => {
    friends = playing(["ann", "bo"])
    tab = friends.round_tab(friends.order()[1])
    tab.set_network(:offline)
    wait(130s)
    expect clock(tab) == "0:00 left"
    tab.set_network(:ok)
    expect becomes_true(40s, () => tab.is_visible("Pass the turn on"))
  })
}
