// Every screen, at its fullest and with the longest names.
import test_tabs { BrowserTab, css, open_blank_tab }
import server/scenarios { becomes_true, move_clock }
import ../share/format { Format }
import ./helpers/friends { Friends, gather, playing, sample_folds }
import ./helpers/rivals { going_on }
import ./hosting
import ./invitations
import ./main { play }
import ./ponds

with scenarios, test_tabs

fn crowded_pond(format: Format, petals: Int = 14) -> Friends {
  friends = gather(["a", "b", "c", "d", "e", "f"].map(letter => "{letter}{"w".repeat(29)}"))
  friends.host().send(Server.hosting.set_format(friends.pond_id, format))
  _ = friends.start()
  friends.finish()
  _ = if format is :match { friends.host().send(going_on(friends, 1)) } else { friends.start() }
  for (lily, instruction) in sample_folds[..petals] { friends.fold(lily, instruction) }
  friends
}

test "no screen is wider than a small phone" {
  set_time_limit(2m)
  play(() => {
    friends = crowded_pond(each(Format.all))
    tab = friends.host().open_tab("/")
    tab.resize(340, 700)
    pond = friends.address()
    for address in [
      "/",
      "/how-to-play",
      "/join/{friends.code()}",
      pond,
      "{pond}/scores",
      "{pond}/rounds/2",
      "{pond}/rounds/1",
    ] {
      tab.visit(address)
      expect (address, tab.overflows_horizontally(css("html"))) == (address, false)
    }

    tab.click("To the end")
    expect not tab.overflows_horizontally(css("html"))

    // The host comes back to find that the last of the others has won by default.
    for name in friends.names[..5] { friends.leave(name) }
    code = friends.people[5].send(Server.ponds.one(friends.pond_id)).invitation_code
    _ = friends.host().send(Server.invitations.accept(code))
    tab.visit("{pond}/rounds/2")
    expect tab.is_visible("{friends.names[5]} wins by default")
    expect not tab.overflows_horizontally(css("html"))
  })
}

test "the longest names leave Matches won in view" {
  set_time_limit(2m)
  play(() => {
    tab = crowded_pond(:match).scores_tab("a{"w".repeat(29)}")
    for width in [800, 1000, 1200] {
      tab.resize(width, 800)
      (card, heading) =
        (tab.bounding_box(css(".standings")), tab.bounding_box(css(".standings th:last-child")))
      expect heading.x + heading.width <= card.x + card.width
    }
  })
}

test "the standings don't break a first name, at any width" {
  set_time_limit(2m)
  play(() => {
    friends =
      playing(["Al", "Bartholomew", "Christopher", "Maximiliano", "Mohammedreza", "Gwendolyn"])
    friends.finish()
    tab = friends.scores_tab("Al")
    for width in [1280, 390, 600, 844, 1000, 1150, 1200, 1920] {
      tab.resize(width, 800)
      heights = tab.bounding_boxes(css(".standings .name")).map(box => box.height)
      expect (width, heights.max()) == (width, heights.min())
    }
  })
}

test "the innermost petal's heading ends over it, at any width" {
  set_time_limit(2m)
  play(() => {
    tab = playing(["Ann", "Bo"]).round_tab("Ann")
    if each(false, true) { tab.visit("/how-to-play") }
    for width in [844, 340, 390, 500, 700, 895, 896, 1280, 1920] {
      tab.resize(width, 800)
      words = tab.bounding_box(css(".direction span", text: "Innermost, opens last"))
      sixth = tab.bounding_box(css(".petals.lily-pink li:nth-child(6)"))
      gap = (words.x + words.width) - (sixth.x + sixth.width)
      expect (width, gap.abs() < 4.0) == (width, true)
    }
  })
}

// The second round's screen, on a phone with a touch screen.
fn phone(friends: Friends, name: Str) -> BrowserTab {
  friends.round_tab(name).close()  // This signs their browser in.
  tab = open_blank_tab(browser: name)
  tab.add_touch_screen()
  tab.resize(390, 800)
  tab.visit("{friends.address()}/rounds/2")
  tab
}

// The pond is large enough to read, and it and each of a turn's buttons are wholly in view, with
// none over another.
fn expect_turn_fits(tab: BrowserTab) {
  boxes = tab.bounding_boxes(css(".board, .lily-card, .picker button, .fold"))
  expect boxes.size == 1 + 3 + 7 + 1 and boxes[0].height >= 200.0
  expect tab.bounding_box(css("h1")).y >= 0.0  // It hasn't scrolled.
  for i, box in boxes {
    expect box.x >= 0.0 and box.x + box.width <= 390.0 and box.y + box.height <= 800.0
    expect box.height >= 40.0 and not boxes[..i].any(other => other.overlaps(box))
  }
}

test "on a phone, the pond stays in view while a player chooses and folds" {
  set_time_limit(2m)
  play(() => {
    friends = crowded_pond(each(Format.all))
    (tab, host) = (phone(friends, friends.order()[0]), phone(friends, friends.names[0]))
    for choice in [
      "White lily",
      "Skip the next petal",
      "Fold “Skip the next petal” around the white lily",
    ] {
      expect_turn_fits(tab)
      tab.tap(choice)
    }

    expect friends.round().petal_count() == 15

    // The banner is at its tallest for a host who may remove a late player.
    if friends.order()[0] == friends.names[0] { friends.fold(:white, :left) }
    move_clock(2m)
    expect becomes_true(5s, () => host.is_visible("Pass the turn on"))
    expect_turn_fits(host)
  })
}

test "on a phone, a turn of ten minutes fits too, from its start to its end" {
  set_time_limit(2m)
  play(() => {
    friends = crowded_pond(:match, petals: 0)
    if friends.order()[0] == friends.names[0] { friends.fold(:white, :left) }
    tabs = [phone(friends, friends.order()[0]), phone(friends, friends.names[0])]
    expect friends.round().deadline > Clock.now() + 9m
    for tab in tabs { expect_turn_fits(tab) }
    move_clock(10m)
    expect becomes_true(5s, () => tabs[1].is_visible("Pass the turn on"))
    for tab in tabs { expect_turn_fits(tab) }
  })
}

test "on a phone, the longest list of new petals follows the first screen, before the scorecard" {
  set_time_limit(2m)
  play(() => {
    friends = crowded_pond(:match)
    for (lily, instruction) in sample_folds[14..17] { friends.fold(lily, instruction) }
    watcher = friends.names[5]
    friends.leave(watcher)
    friends.rejoin(watcher)
    tab = phone(friends, watcher)
    expect tab.count(css(".catch-up li")) == 17 and not tab.overflows_horizontally(css("html"))
    (list, card) = (tab.bounding_box(css(".catch-up")), tab.bounding_box(css(".scorecard-panel")))
    expect list.y >= 800.0 and card.y >= list.y + list.height

    tab.hover(css(".catch-up li:last-child"))
    expect 0.0 <= tab.bounding_box(css(".catch-up li:last-child")).y < 800.0
  })
}

test "a scorecard of six is readable on a phone" {
  set_time_limit(2m)
  play(() => {
    friends = crowded_pond(:match)
    tab = phone(friends, friends.names[0])
    expect_scorecard_fits(tab)

    // During a turn it's below the first screen, and can be scrolled to.
    expect tab.bounding_box(css(".scorecard")).y >= 800.0
    tab.hover(css(".scorecard-panel small"))
    expect 0.0 <= tab.bounding_box(css(".scorecard-panel small")).y < 800.0

    for (lily, instruction) in sample_folds[14..] { friends.fold(lily, instruction) }
    for after in 2..6 {
      _ = friends.host().send(going_on(friends, after))
      friends.finish()
    }

    tab.visit("{friends.address()}/scores")
    expect_scorecard_fits(tab)
    tab.visit("{friends.address()}/rounds/6")
    tab.click("To the end")
    expect_scorecard_fits(tab)
  })
}

// Every cell is within the screen's width, and only a name may be cut short.
fn expect_scorecard_fits(tab: BrowserTab) {
  cells = tab.bounding_boxes(css(".scorecard tr > *"))
  expect cells.size == 7 * 8 and cells.all(box => box.x >= 0.0 and box.x + box.width <= 390.0)
  expect cells[0].width >= 90.0 and cells.all(box => box.width >= 28.0)
  expect not tab.overflows_horizontally(css(".scorecard > *"))
}

test "pressing things at random doesn't break a round's screen" {
  set_time_limit(2m)
  play(() => {
    friends = crowded_pond(each(Format.all))
    friends.next_player().open_tab("{friends.address()}/rounds/{each(1, 2)}").run_random_steps(60)
  })
}
