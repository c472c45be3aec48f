// How a round counts when someone leaves it.
import test_tabs { css }
import server/scenarios { move_clock }
import ./account { joined }
import ./helpers/dice { load_dice }
import ./helpers/friends { gather, playing, sample_folds, sample_spots }
import ./helpers/screens { rows }
import ./hosting
import ./main { play }

with scenarios, test_tabs

test "walking out of a round of two gives the other player the win" {
  play(() => {
    friends = playing(["Ann", "Bo"])
    for (lily, instruction) in sample_folds[..17] { friends.fold(lily, instruction) }
    friends.leave("Bo")
    friends.rejoin("Bo")

    (ann, bo) = (friends.scores_tab("Ann"), friends.scores_tab("Bo"))
    for tab in [ann, bo] {
      expect rows(tab, "standings") == ["Ann | 1 | 0 | 1 | 0", "Bo | 0 | 0 | 1 | 0"]
    }

    expect rows(ann, "past-rounds") == ["Round 1 | Ann | By default | By default"]
    expect rows(bo, "past-rounds") == ["Round 1 | Ann | By default | Left"]

    for tab in [ann, bo] { tab.click(css(".past-rounds a")) }
    expect ann.is_visible("You win by default") and bo.is_visible("Ann wins by default")

    sent = friends.round(seen_by: "Bo")
    expect sent.players.map(player => (player.name, player.spot)) == [("Ann", none)]
    for folded in sent.lilies {
      for petal in folded.petals[..folded.petals.size - 1] {
        expect (petal.instruction is none) == (petal.author == "Ann")
      }
    }
  })
}

test "whoever left a round that then opens has played it, and can't win with the spot they had" {
  play(() => {
    friends = gather(["Ann", "Bo", "Cy"])
    load_dice(sample_spots)
    _ = friends.start()
    expect friends.steps_from_sample("Bo") == 0
    for (lily, instruction) in sample_folds[..17] { friends.fold(lily, instruction) }
    friends.leave("Bo")
    friends.rejoin("Bo")
    di = joined("Di")
    friends.admit(di)
    tab = di.open_tab("{friends.address()}/scores")
    expect tab.has_text(css(".empty"), "No lilies have opened here yet.")

    friends.fold(sample_folds[17].0, sample_folds[17].1)
    tab.reload()
    expect rows(tab, "standings")
      == ["Cy | 1 | 0 | 1 | 0", "Ann | 0 | 0 | 1 | 0", "Bo | 0 | 0 | 1 | 0"]
    expect rows(tab, "past-rounds") == ["Round 1 | Cy | 2 steps | Didn't play"]
    for (name, yours) in [("Ann", "5 steps"), ("Bo", "Left"), ("Cy", "2 steps")] {
      expect rows(friends.scores_tab(name), "past-rounds") == ["Round 1 | Cy | 2 steps | {yours}"]
    }
  })
}

test "one who leaves at once and one who is removed have both played" {
  play(() => {
    friends = gather(["Ann", "Bo", "Cy"])
    load_dice(sample_spots)
    _ = friends.start()
    friends.leave("Cy")
    friends.fold(:pink, :drift)
    move_clock(2m)
    friends.remove("Bo")
    expect rows(friends.scores_tab("Ann"), "standings")
      == ["Ann | 1 | 0 | 1 | 0", "Bo | 0 | 0 | 1 | 0", "Cy | 0 | 0 | 1 | 0"]
  })
}

test "the frog can win by default" {
  play(() => {
    (friends, di) = (gather(["Ann"]), joined("Di"))
    friends.host().send(Server.hosting.set_frog(friends.pond_id, true))
    _ = friends.start()
    friends.admit(di)
    friends.leave("Ann")

    tab = di.open_tab("{friends.address()}/scores")
    expect rows(tab, "standings") == ["Frog | 1 | 0 | 1 | 0", "Ann | 0 | 0 | 1 | 0"]
    expect rows(tab, "past-rounds") == ["Round 1 | Frog | By default | Didn't play"]
    tab.click(css(".past-rounds a"))
    expect tab.is_visible("Frog wins by default")
  })
}
