// A match's scorecard and its champion, as the screens show them.
import test_tabs { BrowserTab, css }
import server/scenarios { becomes_true, wait }
import ./account { joined }
import ./helpers/crowd { crowded_pond }
import ./helpers/dice { load_dice }
import ./helpers/friends { playing, sample_folds }
import ./helpers/rivals { gather_for_match, going_on, play_match, play_out, spots_at }
import ./helpers/screens { rows }
import ./hosting
import ./main { play }

with scenarios, test_tabs

fn ending(tab: BrowserTab) -> List<Text> { tab.texts(css(".champion :is(h2, p)")) }

test "a round's screen only adds that round, and names the champion, once the lilies have landed" {
  play(() => {
    friends = gather_for_match(["Ann", "Bo", "Cy"])
    play_match(friends, [[1, 2, 4], [0, 1, 3]])
    load_dice(spots_at([1, 5, 1]))
    _ = friends.host().send(going_on(friends, 2))
    tab = friends.round_tab("Cy")
    so_far: List<Text> = ["Ann | 1 | 0 | . | 1", "Bo | 2 | 1 | . | 3", "You | 4 | 3 | . | 7"]
    expect tab.texts(css(".scorecard thead th")) == ["Player", "1st", "2nd", "3rd", "Total"]
    expect rows(tab, "scorecard") == so_far

    play_out(friends)
    expect becomes_true(2s, () => tab.is_visible("Every petal is folded"))
    while not tab.is_visible("Replay") {
      expect rows(tab, "scorecard") == so_far
        and ending(tab) == []
        and tab.count(css(".player svg")) == 0
      wait(1s)
    }

    expect rows(tab, "scorecard")
      == ["Bo | 2 | 1 | 1 | 4", "Ann | 1 | 0 | 5 | 6", "You | 4 | 3 | 1 | 8"]
    expect ending(tab)
      == ["Bo wins the match", "A total of 4 steps in 3 rounds, to the runner-up's 6."]
    expect tab.texts(css(".player:has(svg)")) == ["Bo"]
      and tab.texts(css(".verdict h2")) == ["You and Bo share the round"]
    tab.click("Replay")
    expect rows(tab, "scorecard") == so_far and ending(tab) == []

    // Someone who is catching up isn't shown a later round either.
    tab.visit("{friends.address()}/rounds/1")
    expect rows(tab, "scorecard")
      == ["Ann | . | . | . | 0", "Bo | . | . | . | 0", "You | . | . | . | 0"]
    tab.click("To the end")
    expect rows(tab, "scorecard")
        == ["Ann | 1 | . | . | 1", "Bo | 2 | . | . | 2", "You | 4 | . | . | 4"]
      and ending(tab) == []
    expect tab.texts(css(".verdict h2")) == ["Ann wins the round"]
  })
}

test "the ending says how a level match was decided" {
  play(() => {
    is_shared = each(false, true)
    friends = gather_for_match(if is_shared { ["Ann", "Bo"] } else { ["Ann", "Bo", "Cy"] })
    play_match(
      friends,
      if is_shared { [[1, 3], [3, 1]] } else { [[1, 2, 3], [1, 2, 3], [4, 2, 3]] },
    )
    tab = friends.round_tab("Ann")
    tab.click("To the end")
    expect ending(tab)
      == if is_shared {
        ["You and Bo share the match", "Level at 4 steps, and on rounds won."]
      } else {
        ["You win the match", "Level at 6 steps, and ahead by 2 rounds to 1."]
      }
  })
}

test "someone who is out comes last as Left, and someone who joined has no row" {
  play(() => {
    (friends, ed) = (gather_for_match(["Ann", "Bo", "Cy", "Di"]), joined("Ed"))
    play_match(friends, [[3, 0, 2, 1]])
    friends.leave("Bo")
    for late in [friends.named("Bo"), ed] { friends.admit(late) }

    load_dice(spots_at([1, 5, 2]))
    _ = friends.host().send(going_on(friends, 1))
    play_out(friends)

    tab = ed.open_tab("{friends.address()}/rounds/2")
    tab.click("To the end")
    expect rows(tab, "scorecard") == [
      "Cy | 2 | 1 | . | . | 3",
      "Ann | 3 | 2 | . | . | 5",
      "Di | 1 | 5 | . | . | 6",
      "Bo | 0 | – | . | . | Left",
    ]
  })
}

test "a match that's won by default ends on its latest round's screen" {
  play(() => {
    (friends, is_during_round) = (gather_for_match(["Ann", "Bo"]), each(false, true))
    play_match(friends, [[5, 0]])
    if is_during_round { _ = friends.host().send(going_on(friends, 1)) }
    tab = friends.round_tab("Ann")
    if not is_during_round { tab.click("To the end") }
    friends.leave("Bo")

    by_default: List<Text> = ["You win the match by default", "Nobody else stayed to its end."]
    expect becomes_true(2s, () => ending(tab) == by_default)
    expect rows(tab, "scorecard")
      == if is_during_round {
        ["You | 5 | – | 5", "Bo | 0 | – | Left"]
      } else {
        ["You | 5 | . | 5", "Bo | 0 | . | Left"]
      }

    expect tab.is_visible("Round 2 was called off") == is_during_round
    expect not tab.is_visible("Next round")
  })
}

test "a single round has no scorecard" {
  play(() => {
    friends = playing(["Ann", "Bo"])
    tab = friends.round_tab("Ann")
    expect tab.count(css(".scorecard, .place")) == 0
    friends.finish()
    expect becomes_true(1m, () => tab.is_visible("Play again"))
    expect tab.count(css(".scorecard, .place, .champion")) == 0
  })
}

test "the scores count matches won, and list each match with its winners and its scorecard" {
  play(() => {
    friends = gather_for_match(["Ann", "Bo", "Cy"])
    play_match(friends, [[1, 2, 4], [0, 1, 3], [5, 1, 1]])
    tab = friends.scores_tab("Cy")
    expect tab.texts(css(".standings th"))
      == ["Player", "Wins", "Bullseyes", "Played", "Matches won"]
    expect rows(tab, "standings")
      == ["Ann | 2 | 1 | 3 | 0", "Bo | 1 | 0 | 3 | 1", "Cy | 1 | 0 | 3 | 0"]
    expect rows(tab, "past-rounds") == [
      "Round 3 3 of 3 in the match | Bo, Cy | 1 step | 1 step",
      "Round 2 2 of 3 in the match | Ann | Bullseye | 3 steps",
      "Round 1 1 of 3 in the match | Ann | 1 step | 4 steps",
    ]

    // The second match is won by default, a single round follows, and the third has just begun.
    play_match(friends, [[2, 0, 3]])
    for name in ["Bo", "Cy"] { friends.leave(name) }
    friends.rejoin("Cy")
    friends.host().send(Server.hosting.set_format(friends.pond_id, :single_round))
    _ = friends.start()
    play_out(friends)
    friends.host().send(Server.hosting.set_format(friends.pond_id, :match))
    load_dice(spots_at([1, 2]))
    _ = friends.start()

    tab.visit("{friends.address()}/scores")
    expect tab.texts(css(".matches :is(h3, a)")) == [
      "Match: 0 of 2 played", "Match 3, from round 6",
      "Ann wins the match by default", "Match 2, from round 4",
      "Bo wins the match", "Match 1, from round 1",
    ]
    expect tab.texts(css(".scorecard .name"))
      == ["Ann", "You", "Ann", "Bo", "You", "Bo", "Ann", "You"]
    expect tab.texts(css(".scorecard strong")) == ["0", "0", "2", "Left", "Left", "4", "6", "8"]
    expect tab.texts(css(".past-rounds .place"))
      == [1, 3, 2, 1].map(place => "{place} of 3 in the match")
  })
}

test "the scores have a match's scorecard from its start, and older matches on later pages" {
  play(() => {
    friends = gather_for_match(["Ann", "Bo"])
    _ = friends.start()
    tab = friends.scores_tab("Ann")
    expect rows(tab, "scorecard").sorted() == ["Bo | . | . | 0", "You | . | . | 0"]

    for _ in 0..6 {
      friends.leave("Bo")
      friends.rejoin("Bo")
      _ = friends.start()
    }

    tab.reload()
    expect tab.count(css(".scorecard")) == 6
    tab.click(css(".matches nav button", text: "2"))
    expect tab.texts(css(".matches a")) == ["Match 1, from round 1"]
    expect rows(tab, "scorecard") == ["You | – | . | 0", "Bo | – | . | Left"]
  })
}

// ## Layout
// result_in_view.tests has what must be in view at 1280 by 800.

test "a scorecard's columns are spread across it" {
  set_time_limit(2m)
  play(() => {
    friends = gather_for_match(["Ann", "Bo", "Cy"])
    play_match(friends, [[1, 2, 3]])
    for tab in [friends.round_tab("Ann"), friends.scores_tab("Ann")] {
      width = tab.bounding_box(css(".scorecard table")).width
      columns = tab.bounding_boxes(css(".scorecard thead th"))
      expect columns.size == 5 and columns.all(box => width / 8.0 <= box.width <= width / 3.0)
    }
  })
}

// Every cell is within the screen's width, and only a name may be cut short.
fn expect_scorecard_fits(tab: BrowserTab) {
  cells = tab.bounding_boxes(css(".scorecard tr > *"))
  expect cells.size == 7 * 8 and cells.all(box => box.x >= 0.0 and box.x + box.width <= 390.0)
  expect cells[0].width >= 90.0 and cells.all(box => box.width >= 28.0)
  expect not tab.overflows_horizontally(css(".scorecard > *"))
}

test "a scorecard of six is readable on a phone" {
  set_time_limit(2m)
  play(() => {
    friends = crowded_pond(:match)
    tab = friends.phone_tab(friends.names[0])
    expect_scorecard_fits(tab)

    // During a turn it's below the first screen, and can be scrolled to.
    expect tab.bounding_box(css(".scorecard")).y >= 800.0
    tab.hover(css(".scorecard-panel small"))
    expect 0.0 <= tab.bounding_box(css(".scorecard-panel small")).y < 800.0

    for (lily, instruction) in sample_folds[14..] { friends.fold(lily, instruction) }
    for after in 2..6 {
      _ = friends.host().send(going_on(friends, after))
      friends.finish()
    }

    tab.visit("{friends.address()}/scores")
    expect_scorecard_fits(tab)
    tab.visit("{friends.address()}/rounds/6")
    tab.click("To the end")
    expect_scorecard_fits(tab)
  })
}
