import test_tabs { css }
import server/scenarios
import ./account { joined }
import ./helpers/crowd { crowded_pond }
import ./helpers/dice { load_dice }
import ./helpers/friends { gather, playing, sample_folds, sample_spots }
import ./helpers/screens { rows }
import ./main { play }

with scenarios

test "the scores add up the rounds that have opened" with test_tabs {
  play(() => {
    friends = playing(["ann", "bo", "cy"])
    var distances = List<List<Int>>()
    for _ in 1..=8 {
      friends.finish()
      distances.push(friends.names.map(name => friends.steps_from_sample(name)))
      _ = friends.start()
    }

    tab = friends.named("bo").open_tab("{friends.address()}/scores")
    var standings = List<(Int, Int, Text)>()
    for i, name in friends.names {
      wins = distances.count(round => round[i] == round.min())
      standings.push((wins, distances.count(round => round[i] == 0), name))
    }

    standings.sort_by(((wins, bullseyes, _)) => (-wins, -bullseyes))
    expect standings.any(it => it.1 > 0) and standings.sum(it => it.0) > 8  // There's a tie.
    expect rows(tab, "standings")
      == standings.map(((wins, bullseyes, name)) => "{name} | {wins} | {bullseyes} | 8 | 0")

    var newest_first = List<Text>()
    for i, round in reverse distances {
      nearest = round.min() else never
      winners = [0, 1, 2].filter(seat => round[seat] == nearest).map(seat => friends.names[seat])
      newest_first.push(
        "Round {i + 1} | {winners.join(", ")} | {steps(nearest)} | {steps(round[1])}"
      )
    }

    expect rows(tab, "past-rounds") == newest_first

    tab.click("Round 3")
    expect tab.address() == "{friends.address()}/rounds/3"
  })
}

table steps(count: Int) -> Text {
  0    => "Bullseye"
  1    => "1 step"
  else => "{count} steps"
}

test "a round that's being played counts for nobody, and a stranger sees no scores" with test_tabs {
  play(() => {
    friends = playing(["ann", "bo", "cy"])
    friends.leave("bo")
    expect friends.scores_tab("ann").has_text(css(".empty"), "No lilies have opened here yet.")
    for outsider in [friends.named("bo"), joined("mal")] {
      expect outsider.send(Server.scores.of_pond(friends.pond_id)) fails e and e.kind is :not_found
    }
  })
}

test "past rounds are sorted by their steps, with those won by default last" with test_tabs {
  play(() => {
    friends = gather(["ann", "bo"])
    load_dice(sample_spots)
    _ = friends.start()
    friends.leave("bo")
    friends.rejoin("bo")

    // Turning on the spot leaves each lily three steps away.
    load_dice(sample_spots)
    _ = friends.start()
    for (lily, _) in sample_folds { friends.fold(lily, :left) }
    load_dice(sample_spots)
    _ = friends.start()
    friends.finish()

    tab = friends.scores_tab("ann")
    first = "Round 1 | ann | By default | By default"
    second = "Round 2 | ann, bo | 3 steps | 3 steps"
    third = "Round 3 | bo | Bullseye | 5 steps"
    tab.click("Winning distance")
    expect rows(tab, "past-rounds") == [third, second, first]
    tab.click("Yours")
    expect rows(tab, "past-rounds") == [second, third, first]
  })
}

// ## Layout

test "the longest names leave Matches won in view" with test_tabs {
  set_time_limit(2m)
  play(() => {
    tab = crowded_pond(:match).scores_tab("a{"w".repeat(29)}")
    for width in [800, 1000, 1200] {
      tab.resize(width, 800)
      (card, heading) =
        (tab.bounding_box(css(".standings")), tab.bounding_box(css(".standings th:last-child")))
      expect heading.x + heading.width <= card.x + card.width
    }
  })
}

test "the standings don't break a first name, at any width" with test_tabs {
  set_time_limit(2m)
  play(() => {
    friends =
      playing(["Al", "Bartholomew", "Christopher", "Maximiliano", "Mohammedreza", "Gwendolyn"])
    friends.finish()
    tab = friends.scores_tab("Al")
    for width in [1280, 390, 600, 844, 1000, 1150, 1200, 1920] {
      tab.resize(width, 800)
      heights = tab.bounding_boxes(css(".standings .name")).map(box => box.height)
      expect (width, heights.max()) == (width, heights.min())
    }
  })
}
