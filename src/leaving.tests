// What leaving does to a pond, a round and a match. Who then wins a match is with the other ways of
// winning one, in match_results.tests.
import tasks
import test_tabs { css }
import server/scenarios { becomes_true, move_clock }
import ./account { joined }
import ./helpers/dice { load_dice }
import ./helpers/friends { Friends, gather, playing, sample_folds, sample_spots }
import ./helpers/rivals { gather_for_match, going_on, play_out, spots_at }
import ./helpers/screens { rows }
import ./hosting
import ./invitations
import ./main { play }
import ./ponds
import ./rounds

with scenarios

// What the dialog says to someone who presses "Leave this pond", and then stays.
fn warning(friends: Friends, name: Str) -> List<Text> {
  tab = friends.named(name).open_tab(friends.address())
  tab.click("Leave this pond")
  lines = tab.texts(css("dialog p"))
  tab.click("Cancel")
  lines
}

test "whoever is about to leave is told what they would lose" with test_tabs {
  play(() => {
    friends = gather(["Ann", "Bo"])
    expect warning(friends, "Bo") == ["You'll need its link to come back."]
    _ = friends.start()
    expect warning(friends, "Bo")
      == ["You'll give up this round. Your petals will stay where they are."]

    friends.leave("Bo")
    friends.host().send(Server.hosting.set_frog(friends.pond_id, true))
    expect warning(friends, "Ann") == ["Nobody else is here, so the pond will close for good."]
  })
}

// ## Between rounds

test "when the host leaves, whoever joined next takes over" with test_tabs {
  play(() => {
    friends = gather(["ann", "bo", "cy"])
    tab = friends.host().open_tab(friends.address())
    tab.click("Leave this pond")
    tab.click("Leave")
    expect tab.address() == "/" and tab.count(css(".pond-card")) == 0

    pond = friends.named("bo").send(Server.ponds.one(friends.pond_id))
    expect pond.is_host
      and pond.people.map(it => (it.name, it.is_host)) == [("bo", true), ("cy", false)]
  })
}

test "nobody can join a pond that everyone has left" {
  play(() => {
    friends = gather(["ann"])
    code = friends.code()
    friends.leave("ann")
    expect joined("bo").send(Server.invitations.accept(code)) fails e and e.kind is :not_found
  })
}

test "leaving after the opening doesn't change who won" {
  play(() => {
    friends = playing(["ann", "bo"])
    friends.finish()
    before = friends.round()
    friends.leave("bo")
    expect friends.round() == before
  })
}

// ## During a round

test "a player who leaves keeps their petals in the round, and can't win it by coming back" {
  play(() => {
    friends = playing(["ann", "bo", "cy"])
    friends.play_until_turn_of("bo")
    friends.fold(:gold, :glide)
    before = friends.round()
    move_clock(1m)
    friends.leave("bo")
    friends.rejoin("bo")

    after = friends.round()
    expect after.lilies == before.lilies and after.players == before.players[..2]
    expect after.turn == before.turn and after.deadline == before.deadline
  })
}

test "a round with one player left is called off, and keeps its secrets" with test_tabs {
  play(() => {
    friends = playing(["ann", "bo"])
    friends.play_until_turn_of("bo")
    friends.fold(:gold, :glide)
    friends.fold(:gold, :left)
    tab = friends.round_tab("ann")
    friends.leave("bo")
    expect becomes_true(2s, () => tab.is_visible("Round 1 was called off"))
    expect friends.round().lily(:gold).petals[0].instruction is none
    expect friends.host().send(friends.folding(:white, :left)) fails e
      and e.message == "This round is over."

    friends.admit(joined("cy"))
    expect friends.start() == 2
  })
}

test "walking out of a round of two gives the other player the win" with test_tabs {
  play(() => {
    friends = playing(["Ann", "Bo"])
    for (lily, instruction) in sample_folds[..17] { friends.fold(lily, instruction) }
    friends.leave("Bo")
    friends.rejoin("Bo")

    (ann, bo) = (friends.scores_tab("Ann"), friends.scores_tab("Bo"))
    for tab in [ann, bo] {
      expect rows(tab, "standings") == ["Ann | 1 | 0 | 1 | 0", "Bo | 0 | 0 | 1 | 0"]
    }

    expect rows(ann, "past-rounds") == ["Round 1 | Ann | By default | By default"]
    expect rows(bo, "past-rounds") == ["Round 1 | Ann | By default | Left"]

    for tab in [ann, bo] { tab.click(css(".past-rounds a")) }
    expect ann.is_visible("You win by default") and bo.is_visible("Ann wins by default")

    sent = friends.round(seen_by: "Bo")
    expect sent.players.map(player => (player.name, player.spot)) == [("Ann", none)]
    for folded in sent.lilies {
      for petal in folded.petals[..folded.petals.size - 1] {
        expect (petal.instruction is none) == (petal.author == "Ann")
      }
    }
  })
}

test "whoever left a round that then opens has played it, and can't win with the spot they had"
    with test_tabs {
  play(() => {
    friends = gather(["Ann", "Bo", "Cy"])
    load_dice(sample_spots)
    _ = friends.start()
    expect friends.steps_from_sample("Bo") == 0
    for (lily, instruction) in sample_folds[..17] { friends.fold(lily, instruction) }
    friends.leave("Bo")
    friends.rejoin("Bo")
    di = joined("Di")
    friends.admit(di)
    tab = di.open_tab("{friends.address()}/scores")
    expect tab.has_text(css(".empty"), "No lilies have opened here yet.")

    friends.fold(sample_folds[17].0, sample_folds[17].1)
    tab.reload()
    expect rows(tab, "standings")
      == ["Cy | 1 | 0 | 1 | 0", "Ann | 0 | 0 | 1 | 0", "Bo | 0 | 0 | 1 | 0"]
    expect rows(tab, "past-rounds") == ["Round 1 | Cy | 2 steps | Didn't play"]
    for (name, yours) in [("Ann", "5 steps"), ("Bo", "Left"), ("Cy", "2 steps")] {
      expect rows(friends.scores_tab(name), "past-rounds") == ["Round 1 | Cy | 2 steps | {yours}"]
    }
  })
}

test "one who leaves at once and one who is removed have both played" with test_tabs {
  play(() => {
    friends = gather(["Ann", "Bo", "Cy"])
    load_dice(sample_spots)
    _ = friends.start()
    friends.leave("Cy")
    friends.fold(:pink, :drift)
    move_clock(2m)
    friends.remove("Bo")
    expect rows(friends.scores_tab("Ann"), "standings")
      == ["Ann | 1 | 0 | 1 | 0", "Bo | 0 | 0 | 1 | 0", "Cy | 0 | 0 | 1 | 0"]
  })
}

test "the frog can win by default" with test_tabs {
  play(() => {
    (friends, di) = (gather(["Ann"]), joined("Di"))
    friends.host().send(Server.hosting.set_frog(friends.pond_id, true))
    _ = friends.start()
    friends.admit(di)
    friends.leave("Ann")

    tab = di.open_tab("{friends.address()}/scores")
    expect rows(tab, "standings") == ["Frog | 1 | 0 | 1 | 0", "Ann | 0 | 0 | 1 | 0"]
    expect rows(tab, "past-rounds") == ["Round 1 | Frog | By default | Didn't play"]
    tab.click(css(".past-rounds a"))
    expect tab.is_visible("Frog wins by default")
  })
}

// ## During a match

test "whoever leaves is dropped from the order, and watches with those who join" {
  play(() => {
    (friends, ed) = (gather_for_match(["Ann", "Bo", "Cy", "Di"]), joined("Ed"))
    load_dice(spots_at([1, 0, 2, 3]))
    _ = friends.start()
    play_out(friends)
    friends.leave("Bo")
    watchers = [friends.named("Bo"), ed]
    for watcher in watchers { friends.admit(watcher) }

    for (after, order) in [(1, "Cy Di Ann"), (2, "Di Ann Cy"), (3, "Ann Cy Di")] {
      for watcher in watchers {
        expect watcher.send(going_on(friends, after)) fails e and e.kind is :forbidden
        expect watcher.send(Server.rounds.start(friends.pond_id)) fails e and e.kind is :forbidden
      }

      _ = friends.named("Di").send(going_on(friends, after))
      expect friends.order().join(" ") == order
      play_out(friends)
    }

    expect friends.start() == 5 and friends.order().sorted() == ["Ann", "Bo", "Cy", "Di", "Ed"]
  })
}

test "if the first player leaves, the second still goes first in the next round" {
  play(() => {
    friends = gather_for_match(["Ann", "Bo", "Cy"])
    load_dice(spots_at([1, 2, 3]), order: [1, 0, 2])
    _ = friends.start()
    is_during_round = each(false, true)
    if is_during_round { friends.leave("Bo") }
    play_out(friends)
    if not is_during_round { friends.leave("Bo") }
    _ = friends.host().send(going_on(friends, 1))
    expect friends.order() == ["Ann", "Cy"]
  })
}

test "if leaving races Next round in a match of two, the match ends either way" {
  play(() => {
    friends = gather_for_match(["Ann", "Bo"])
    _ = friends.start()
    friends.finish()
    simulate(only: [], () => {
      _ = tasks.map_index(2, i => {
        if i == 0 {
          friends.leave("Bo")
        } else {
          _ = friends.host().post_call(going_on(friends, 1))
        }
      })

      friends.rejoin("Bo")
      latest = friends.pond().latest_round
      expect friends.round().stage == if latest == 1 { :opened } else { :called_off }
      expect friends.host().send(going_on(friends, latest)) fails e
        and e.message == "This match is over."
      expect friends.start() == latest + 1
    })
  })
}
