import test_tabs { BrowserTab, css }
import server/scenarios
import ./account { joined }
import ./helpers/friends { gather, playing, sample_folds }
import ./main { play }

with scenarios

test "the scores add up the rounds that have opened" with test_tabs {
  play(() => {
    friends = playing(["ann", "bo", "cy"])
    var distances = List<List<Int>>()
    for _ in 1..=8 {
      friends.finish()
      distances.push(friends.names.map(name => friends.steps_from_sample(name)))
      _ = friends.start()
    }

    tab = friends.named("bo").open_tab("{friends.address()}/scores")
    var standings = List<(Int, Int, Text)>()
    for i, name in friends.names {
      wins = distances.count(round => round[i] == round.min())
      standings.push((wins, distances.count(round => round[i] == 0), name))
    }

    standings.sort_by(((wins, bullseyes, _)) => (-wins, -bullseyes))
    expect standings.any(it => it.1 > 0) and standings.sum(it => it.0) > 8  // There's a tie.
    expect tab.texts(css(".standings .name")) == standings.map(it => it.2)
    expect column(tab, "standings", 2) == standings.map(it => "{it.0}")
    expect column(tab, "standings", 3) == standings.map(it => "{it.1}")
    expect column(tab, "standings", 4) == ["8", "8", "8"]

    newest_first = distances.reversed()
    winners = newest_first.map(round => [0, 1, 2].filter(i => round[i] == round.min()))
    expect column(tab, "past-rounds", 2)
      == winners.map(seats => seats.map(i => friends.names[i]).join(", "))
    expect column(tab, "past-rounds", 3) == newest_first.map(round => steps(round.min() else never))
    expect column(tab, "past-rounds", 4) == newest_first.map(round => steps(round[1]))

    tab.click("Round 3")
    expect tab.address() == "{friends.address()}/rounds/3"
  })
}

fn column(tab: BrowserTab, table: Str, number: Int) -> List<Text> {
  tab.texts(css(".{table} tbody tr > :nth-child({number})"))
}

table steps(count: Int) -> Text {
  0    => "Bullseye"
  1    => "1 step"
  else => "{count} steps"
}

test "a round that's being played counts for nobody, and a stranger sees no scores" with test_tabs {
  play(() => {
    friends = playing(["ann", "bo", "cy"])
    friends.leave("bo")
    expect friends.scores_tab("ann").has_text(css(".empty"), "No lilies have opened here yet.")
    for outsider in [friends.named("bo"), joined("mal")] {
      expect outsider.send(Server.scores.of_pond(friends.pond_id)) fails e and e.kind is :not_found
    }
  })
}

test "past rounds are sorted by their steps, with those won by default last" with test_tabs {
  play(() => {
    friends = gather(["ann", "bo"])
    friends.start_with_loaded_dice()
    friends.leave("bo")
    friends.rejoin("bo")

    // Turning on the spot leaves each lily three steps away.
    friends.start_with_loaded_dice()
    for (lily, _) in sample_folds { friends.fold(lily, :left) }
    friends.start_with_loaded_dice()
    friends.finish()

    tab = friends.scores_tab("ann")
    tab.click("Winning distance")
    expect column(tab, "past-rounds", 3) == ["Bullseye", "3 steps", "By default"]
    tab.click("Yours")
    expect column(tab, "past-rounds", 4) == ["3 steps", "5 steps", "By default"]
  })
}
