// What the others may do once a turn's time is up: pass it on, or remove its player. breaks.tests
// has the turns that last ten minutes.
import tasks
import test_tabs { css }
import server/scenarios { becomes_true, move_clock, wait }
import ../share/pace { Pace }
import ./account { joined }
import ./helpers/dice { load_dice }
import ./helpers/friends { gather, playing }
import ./helpers/rivals { gather_for_match, going_on, play_out, spots_at }
import ./helpers/screens { clock }
import ./hosting
import ./main { play }
import ./turns

with scenarios

test "a turn can be passed on once its time is up, and the next has a full time of its own" {
  play(() => {
    friends = gather(["ann", "bo", "cy"])
    (pace, limit) = each((Pace.brisk, 2m), (Pace.leisurely, 24h))
    friends.host().send(Server.hosting.set_pace(friends.pond_id, pace))
    _ = friends.start()
    [slow, second, third] = friends.order() else never

    move_clock(limit - 5s)
    expect friends.named(third).send(friends.passing()) fails e
      and e.message == "Their time isn't up yet."
    move_clock(5s)
    friends.named(third).send(friends.passing())
    expect friends.order() == [second, third, slow] and friends.round().petal_count() == 0
    expect friends.named(third).send(friends.passing()) fails e
      and e.message == "Their time isn't up yet."
  })
}

test "a late player can still fold, and that restarts the clock" {
  play(() => {
    friends = playing(["ann", "bo"])
    late = friends.next_player()
    move_clock(1h)
    friends.fold(:gold, :drift)
    expect late.send(friends.passing()) fails e and e.message == "Their time isn't up yet."
  })
}

test "the host can't hurry a round that has begun, and nobody else sets the pace" {
  play(() => {
    friends = gather(["ann", "bo"])
    friends.host().send(Server.hosting.set_pace(friends.pond_id, :leisurely))
    _ = friends.start()
    hurrying = Server.hosting.set_pace(friends.pond_id, :brisk)
    expect friends.named("bo").send(hurrying) fails e and e.kind is :forbidden
    friends.host().send(hurrying)
    friends.play_until_turn_of("bo")
    move_clock(1h)
    expect friends.host().send(friends.passing()) fails e
      and e.message == "Their time isn't up yet."
  })
}

test "only another player can pass a turn on" {
  play(() => {
    (friends, late) = (playing(["ann", "bo"]), joined("cy"))
    move_clock(1h)
    expect late.send(friends.passing()) fails e and e.kind is :not_found
    expect late.send(Server.turns.overdue(friends.pond_id)) fails e and e.kind is :not_found
    friends.admit(late)
    expect late.send(friends.passing()) fails e and e.kind is :forbidden
    expect friends.next_player().send(friends.passing()) fails e and e.kind is :forbidden
  })
}

test "if a late fold races two passes, just one of them counts" {
  play(() => {
    friends = playing(["ann", "bo", "cy"])
    order = friends.order()
    move_clock(1h)
    attempts = [friends.folding(:pink, :drift), friends.passing(), friends.passing()]
    simulate(only: [], () => {
      replies = tasks.map_index(3, i => friends.named(order[i]).post_call(attempts[i]))
      expect replies.count(reply => reply.status() == 200) == 1
      expect friends.order() == [order[1], order[2], order[0]]
    })
  })
}

test "the host can remove a player from a round only when that player's time is up" {
  play(() => {
    friends = playing(["ann", "bo", "cy"])
    friends.play_until_turn_of("bo")
    [remove_bo, remove_cy] = ["bo", "cy"].map(name => friends.removing(name)) else never
    expect friends.host().send(remove_bo) fails e and e.message.starts_with("They're playing")
    move_clock(1h)
    expect friends.host().send(remove_cy) fails e and e.message.starts_with("They're playing")
    friends.host().send(remove_bo)
    expect friends.order().sorted() == ["ann", "cy"]
  })
}

test "the host only removes a match's player whose time has run out, and a watcher at any time" {
  play(() => {
    friends = gather_for_match(["Ann", "Bo", "Cy"])
    load_dice(spots_at([1, 2, 3]))
    _ = friends.start()
    play_out(friends)
    [remove_bo, remove_cy] = ["Bo", "Cy"].map(name => friends.removing(name)) else never
    refusal = "They're playing this match. You can remove them after it, or if their time runs out."

    move_clock(240h)
    expect friends.host().send(each(remove_bo, remove_cy)) fails e and e.message == refusal
    _ = friends.host().send(going_on(friends, 1))
    expect friends.host().send(remove_bo) fails e and e.message == refusal
    move_clock(10m)
    expect friends.host().send(remove_cy) fails e and e.message == refusal
    friends.host().send(remove_bo)

    friends.rejoin("Bo")
    play_out(friends)
    _ = friends.host().send(going_on(friends, 2))
    expect friends.order() == ["Cy", "Ann"]
    friends.host().send(remove_bo)
  })
}

test "the page offers to pass a turn on when its time is up" with test_tabs {
  play(() => {
    friends = playing(["ann", "bo"])
    friends.play_until_turn_of("bo")
    (host, slow) = (friends.round_tab("ann"), friends.round_tab("bo"))
    wait(110s)
    expect not host.is_visible("Pass the turn on") and not host.is_visible("Remove bo")
    expect becomes_true(15s, () => host.is_visible("Remove bo"))
    expect becomes_true(5s, () => slow.has_text(css(".clock"), "Your time is up"))
    wait(1s)
    host.click("Pass the turn on")
    expect host.is_visible("Your turn") and clock(host) == "2:00 left"
  })
}
