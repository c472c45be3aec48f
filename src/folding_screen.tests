// The screen on which a round is played.
import test_tabs { BrowserTab, css, role }
import server/scenarios { becomes_true, move_clock, wait }
import ../share/format { Format }
import ../share/lilies { Lily }
import ./account { joined, sign_in_by_form }
import ./helpers/crowd { crowded_pond }
import ./helpers/dice { load_dice }
import ./helpers/friends { gather, playing, sample_folds, sample_spots }
import ./main { play }

with scenarios, test_tabs

// The words on a lily's petals, from the outside in.
fn words(tab: BrowserTab, lily: Lily) -> List<Text> { tab.texts(css(".lily-{lily.name} .word")) }

// What the pond says of the one lily that has a forecast to show.
fn outline(tab: BrowserTab) -> Text? { tab.attribute(css(".outline"), "aria-label") }

test "each player's pond marks their own spot alone" {
  play(() => {
    friends = playing(["ann", "bo"])
    for name in friends.names {
      (tab, spot) = (friends.round_tab(name), friends.round(seen_by: name).you()?.spot else never)
      expect tab.count(css(".spot")) == 1
      expect tab.attribute(css(".spot"), "transform")
        == "translate({spot.column * 100 + 50} {spot.row * 100 + 50})"
      expect tab.has_text(css(".banner"), "your secret spot, {spot.name()}.")
    }
  })
}

test "two friends take turns, and each loses sight of the other's petal once it's covered" {
  play(() => {
    friends = playing(["ann", "bo"])
    [first_name, second_name] = friends.order() else never
    (first, second) = (friends.round_tab(first_name), friends.round_tab(second_name))
    expect first.title() == "Your turn at Mill Pond"
      and second.is_visible("{first_name} is folding")
    expect first.is_disabled("Choose a lily and an instruction")

    second.click("Gold lily")
    second.click("Skip the next petal")
    expect second.is_disabled("You can plan while you wait")

    first.click("Gold lily")
    first.click("Turn left")
    first.click("Fold “Turn left” around the gold lily")
    expect becomes_true(2s, () => second.is_visible("Your turn"))
    expect words(second, :gold) == ["Skip", "Left"]
    expect second.texts(css(".order .name")) == ["You", first_name]

    wait(1s)
    second.click("Fold “Skip the next petal” around the gold lily")
    expect words(second, :gold) == ["Skip", "?"] and words(second, :pink).is_empty()
    expect becomes_true(2s, () => words(first, :gold) == ["Skip", "Left"])
    expect first.texts(css(".lily-gold .caption"))[4..] == [second_name, "You"]
    expect first.texts(css(".readable")) == ["Skip"] and first.texts(css(".covered")) == ["Left"]
    expect first.texts(css(".choose small")) == ["0 of 6", "2 of 6", "0 of 6"]
    expect first.has_text(css(".banner"), "Petal 3 of 18.")
  })
}

test "a plan for a lily is dropped when someone else fills it" {
  play(() => {
    friends = playing(["ann", "bo"])
    for _ in 0..5 { friends.fold(:pink, :drift) }
    tab = friends.round_tab(friends.order()[1])
    tab.click("Pink lily")
    tab.click("Turn left")
    friends.fold(:pink, :drift)
    expect becomes_true(2s, () => tab.is_visible("Choose a lily"))
    expect tab.is_disabled("Pink lily")
  })
}

test "a petal is folded once, whatever the network does" {
  play(() => {
    friends = playing(["ann", "bo"])
    tab = friends.round_tab(friends.order()[0])
    tab.click("White lily")
    tab.click("Drift back")
    tab.set_network(each(:lost_request(1), :lost_reply(1), :repeat(5s)))
    tab.click("Fold “Drift back” around the white lily")
    wait(45s)
    expect friends.round().petal_count() == 1 and words(tab, :white) == ["Back"]
    expect not tab.has_text(css("body"), "It isn't your turn.")
  })
}

test "a watcher sees the outermost petals, and has no spot and nothing to fold" {
  play(() => {
    (friends, late) = (playing(["ann", "bo"]), joined("cy"))
    friends.fold(:pink, :drift)
    friends.fold(:pink, :right)
    friends.admit(late)
    tab = late.open_tab("{friends.address()}/rounds/1")
    expect words(tab, :pink) == ["Right", "?"] and tab.has_text(css(".banner"), "You're watching")
    expect tab.count(css(".spot")) == 0 and tab.count(css(".picker")) == 0
  })
}

test "a player tries out a plan and a guess, which they still have after a reload" {
  play(() => {
    friends = playing(["ann", "bo"])
    friends.fold(:gold, :skip)
    friends.fold(:pink, :back)
    friends.fold(:pink, :glide)
    [bystander, planner] = friends.order() else never
    expect words(friends.round_tab(bystander), :pink) == ["Glide", "Back"]
    tab = friends.round_tab(planner)
    expect outline(tab) == "The pink lily would go on from D3, facing east"

    tab.click("Pink lily")
    tab.click("Turn right")
    expect outline(tab) == "The pink lily would go on from B5, facing south"

    // The guess is wrong, and the forecast has to follow it all the same.
    tab.click("Guess pink petal 1")
    tab.click(role(:menuitemradio, "Drift forward"))
    expect outline(tab) == "The pink lily would land on B6, facing south"
    expect tab.attribute(css(".outline"), "transform") == "translate(150 550)"
    expect tab.attribute(css(".outline path"), "transform") == "rotate(180)"
    expect tab.has_text(css(".forecast"), "your guesses are right, it would land")

    tab.reload()
    expect words(tab, :pink) == ["Glide", "Drift?"]
  })
}

test "a guess is erased by signing out, and by No guess" {
  play(() => {
    friends = gather(["Ann", "Bo"])
    load_dice(sample_spots)
    _ = friends.start()
    friends.fold(:pink, :drift)
    friends.fold(:pink, :left)
    tab = friends.round_tab("Bo")
    tab.click("Guess pink petal 1")
    tab.click(role(:menuitemradio, "Turn around"))
    expect words(tab, :pink) == ["Left", "Around?"]

    tab.click("Bo's menu")
    tab.click("Sign out")
    sign_in_by_form(tab, "Bo", "a-password")
    tab.click("Mill Pond")
    expect words(tab, :pink) == ["Left", "?"]

    tab.click("Guess pink petal 1")
    tab.click(role(:menuitemradio, "Turn around"))
    tab.click("Your guess at pink petal 1: Turn around")
    tab.click(role(:menuitemradio, "No guess"))
    tab.reload()
    expect words(tab, :pink) == ["Left", "?"]
  })
}

test "a guess isn't carried into the next round" {
  play(() => {
    friends = playing(["ann", "bo"])
    for (lily, instruction) in sample_folds[..4] { friends.fold(lily, instruction) }
    name = copy friends.order()[1]
    tab = friends.round_tab(name)
    tab.click("Guess pink petal 1")
    tab.click(role(:menuitemradio, "Turn around"))
    expect words(tab, :pink) == ["Left", "Around?"]

    for (lily, instruction) in sample_folds[4..] { friends.fold(lily, instruction) }
    _ = friends.start()
    if friends.order()[0] == name { friends.fold(:gold, :left) }
    for _ in 0..2 { friends.fold(:pink, :left) }
    tab.visit("{friends.address()}/rounds/2")
    expect words(tab, :pink) == ["Left", "?"]
  })
}

test "a guess in one tab doesn't rub out a guess in another" {
  play(() => {
    friends = playing(["ann", "bo"])
    for (lily, instruction) in sample_folds[..6] { friends.fold(lily, instruction) }
    name = copy friends.order()[1]
    (first, second) = (friends.round_tab(name), friends.round_tab(name))
    first.click("Guess pink petal 1")
    first.click(role(:menuitemradio, "Turn around"))
    second.click("Guess white petal 1")
    second.click(role(:menuitemradio, "Drift back"))

    first.reload()
    for tab in [first, second] {
      expect words(tab, :pink) == ["Left", "Around?"] and words(tab, :white) == ["Right", "Back?"]
    }
  })
}

test "a guess is still shown if the device has no room for it" {
  play(() => {
    friends = playing(["ann", "bo"])
    for (lily, instruction) in sample_folds[..4] { friends.fold(lily, instruction) }
    tab = friends.round_tab(friends.order()[1])
    tab.set_storage_full(true)
    tab.click("Guess pink petal 1")
    tab.click(role(:menuitemradio, "Turn around"))
    expect words(tab, :pink) == ["Left", "Around?"]
  })
}

// ## Layout

test "the innermost petal's heading ends over it, at any width" {
  set_time_limit(2m)
  play(() => {
    tab = playing(["Ann", "Bo"]).round_tab("Ann")
    if each(false, true) { tab.visit("/how-to-play") }
    for width in [844, 340, 390, 500, 700, 895, 896, 1280, 1920] {
      tab.resize(width, 800)
      words = tab.bounding_box(css(".direction span", text: "Innermost, opens last"))
      sixth = tab.bounding_box(css(".petals.lily-pink li:nth-child(6)"))
      gap = (words.x + words.width) - (sixth.x + sixth.width)
      expect (width, gap.abs() < 4.0) == (width, true)
    }
  })
}

// The pond is large enough to read, and it and each of a turn's buttons are wholly in view, with
// none over another.
fn expect_turn_fits(tab: BrowserTab) {
  boxes = tab.bounding_boxes(css(".board, .lily-card, .picker button, .fold"))
  expect boxes.size == 1 + 3 + 7 + 1 and boxes[0].height >= 200.0
  expect tab.bounding_box(css("h1")).y >= 0.0  // It hasn't scrolled.
  for i, box in boxes {
    expect box.x >= 0.0 and box.x + box.width <= 390.0 and box.y + box.height <= 800.0
    expect box.height >= 40.0 and not boxes[..i].any(other => other.overlaps(box))
  }
}

test "on a phone, the pond stays in view while a player chooses and folds" {
  set_time_limit(2m)
  play(() => {
    friends = crowded_pond(each(Format.all))
    (tab, host) = (friends.phone_tab(friends.order()[0]), friends.phone_tab(friends.names[0]))
    for choice in [
      "White lily",
      "Skip the next petal",
      "Fold “Skip the next petal” around the white lily",
    ] {
      expect_turn_fits(tab)
      tab.tap(choice)
    }

    expect friends.round().petal_count() == 15

    // The banner is at its tallest for a host who may remove a late player.
    if friends.order()[0] == friends.names[0] { friends.fold(:white, :left) }
    move_clock(2m)
    expect becomes_true(5s, () => host.is_visible("Pass the turn on"))
    expect_turn_fits(host)
  })
}

test "on a phone, a turn of ten minutes fits too, from its start to its end" {
  set_time_limit(2m)
  play(() => {
    friends = crowded_pond(:match, petals: 0)
    if friends.order()[0] == friends.names[0] { friends.fold(:white, :left) }
    tabs = [friends.phone_tab(friends.order()[0]), friends.phone_tab(friends.names[0])]
    expect friends.round().deadline > Clock.now() + 9m
    for tab in tabs { expect_turn_fits(tab) }
    move_clock(10m)
    expect becomes_true(5s, () => tabs[1].is_visible("Pass the turn on"))
    for tab in tabs { expect_turn_fits(tab) }
  })
}
