// A break between a match's rounds, and the longer first turns that follow one.
import test_tabs { css }
import server/scenarios { becomes_true, kill, move_clock, start, wait }
import ../share/pace { Pace }
import ./account { joined }
import ./helpers/dice { load_dice }
import ./helpers/friends { Friends }
import ./helpers/rivals {
  gather_for_match, going_on, play_match, play_out, play_out_with_frog, spots_at,
}
import ./hosting
import ./main { play }

with scenarios

// Whose turn it is, and the minutes that it has left, rounded up.
fn turn(friends: Friends) -> (Text, Int) {
  (friends.order()[0], (friends.round().deadline - Clock.now()).ms().ceil_div(60_000))
}

// A match whose second round has just begun, with the second of the friends.
fn after_a_break(names: List<Text>) -> Friends {
  friends = gather_for_match(names)
  play_match(friends, [List.filled_by(names.size, i => i)])
  _ = friends.host().send(going_on(friends, 1))
  friends
}

test "a player has ten minutes to come back from a break, even across a restart" with test_tabs {
  play(() => {
    friends = after_a_break(["Ann", "Bo"])
    (began, ann) = (Clock.now(), friends.host())
    (pass, remove) = (friends.passing(), friends.removing("Bo"))
    move_clock(5m)
    kill()
    start([])

    move_clock(began + 9m + 58s - Clock.now())
    tab = friends.round_tab("Ann")
    move_clock(began + 9m + 59s - Clock.now())
    expect ann.send(pass) fails e and e.message == "Their time isn't up yet."
    expect ann.send(remove) fails e and e.message.starts_with("They're playing this match.")
    expect tab.is_visible("Bo is folding") and tab.count(css(".clock button")) == 0

    move_clock(1s)
    expect becomes_true(
      3s,
      () => tab.texts(css(".clock button")) == ["Pass the turn on", "Remove Bo"],
    )
    ann.send(each(pass, remove))
  })
}

test "a match's first round has two minutes for every turn" {
  play(() => {
    friends = gather_for_match(["Ann", "Bo"])
    load_dice(spots_at([1, 2]))
    _ = friends.start()
    expect turn(friends) == ("Ann", 2)
    friends.fold(:pink, :left)
    expect turn(friends) == ("Bo", 2)
    move_clock(2m)
    friends.host().send(friends.passing())
  })
}

test "only a first turn is longer, whether it ends in a fold or is passed on" {
  play(() => {
    friends = after_a_break(["Ann", "Bo"])
    if each(true, false) {
      move_clock(10m)
      friends.host().send(friends.passing())
    } else {
      friends.fold(:pink, :left)
    }

    for next in [("Ann", 10), ("Bo", 2), ("Ann", 2)] {
      expect turn(friends) == next
      friends.fold(:pink, :left)
    }
  })
}

test "each player who stays has one longer turn in each later round, whoever leaves" {
  play(() => {
    friends = after_a_break(["Ann", "Bo", "Cy", "Di"])
    (leaver, stayer) = each(("Cy", "Di"), ("Di", "Cy"))
    if leaver == "Di" { friends.leave("Di") }
    expect turn(friends) == ("Bo", 10)
    friends.fold(:pink, :left)
    if leaver == "Cy" { friends.leave("Cy") }
    for next in [(stayer, 10), ("Ann", 10), ("Bo", 2)] {
      expect turn(friends) == next
      friends.fold(:pink, :left)
    }

    while friends.round().lilies.first_where(it => it.has_room()) is some(roomy) {
      expect turn(friends).1 == 2
      friends.fold(roomy.lily, :left)
    }

    _ = friends.host().send(going_on(friends, 2))
    for next in [(stayer, 10), ("Ann", 10), ("Bo", 10), (stayer, 2)] {
      expect turn(friends) == next
      friends.fold(:pink, :left)
    }
  })
}

test "the frog takes no break, and leaves its rival their ten minutes" with test_tabs {
  play(() => {
    friends = gather_for_match(["Ann"])
    friends.host().send(Server.hosting.set_frog(friends.pond_id, true))
    load_dice(spots_at([1, 2]))
    _ = friends.start()
    expect friends.order() == ["Ann", "Frog"]
    play_out_with_frog(friends)

    tab = friends.round_tab("Ann")
    tab.click("To the end")
    pressed = Clock.now()
    tab.click("Next round")
    expect tab.is_visible("Frog is folding")
    wait(pressed + 2s - Clock.now())
    expect friends.round().petal_count() == 0
    wait(pressed + 4s - Clock.now())
    expect friends.round().petal_count() == 1 and friends.order()[0] == "Ann"
    expect pressed + 2s < friends.round().deadline - 10m < pressed + 4s
  })
}

test "every turn of a leisurely match lasts a day" {
  play(() => {
    friends = gather_for_match(["Ann", "Bo"])
    friends.host().send(Server.hosting.set_pace(friends.pond_id, :leisurely))
    play_match(friends, [[1, 2]])
    _ = friends.host().send(going_on(friends, 1))
    for name in ["Bo", "Ann", "Bo"] {
      expect turn(friends) == (name, 24 * 60)
      friends.fold(:pink, :left)
    }
  })
}

// Whether they're told of it on the latest round's screen, and at the gathering.
fn is_told_of_break(friends: Friends, name: Str) -> List<Bool> {
  line = "Taking a break? Your first turn in the next round lasts ten minutes."
  tab = friends.round_tab(name)
  expect not tab.is_visible(line)
  if tab.is_visible("To the end") { tab.click("To the end") }
  on_round = tab.is_visible(line)
  tab.click("Gathering")
  [on_round, tab.is_visible(line)]
}

test "only those who are still in a brisk match are told, and only between rounds" with test_tabs {
  play(() => {
    (pace, afterward) = each((Pace.brisk, Pace.leisurely), (Pace.leisurely, Pace.brisk))
    players = gather_for_match(["Ann", "Bo", "Cy"])
    players.host().send(Server.hosting.set_pace(players.pond_id, pace))
    play_match(players, [[1, 2, 3]])
    players.host().send(Server.hosting.set_pace(players.pond_id, afterward))

    // Cy is out, and Di is watching.
    friends = Friends {
      ..players,
      names: players.names + ["Di"],
      people: players.people + [joined("Di")],
    }

    friends.leave("Cy")
    for watcher in friends.people[2..] { friends.admit(watcher) }

    for name in friends.names {
      expect is_told_of_break(friends, name)
        == List.filled(2, pace is :brisk and name is "Ann" | "Bo")
    }

    for after in [1, 2] {
      _ = friends.host().send(going_on(friends, after))
      expect is_told_of_break(friends, "Bo") == [false, false]
      play_out(friends)
      expect is_told_of_break(friends, "Bo") == List.filled(2, pace is :brisk and after == 1)
    }
  })
}
