// The list of what has been folded since a player's last petal, and the marks on those petals.
import test_tabs { BrowserTab, css }
import server/scenarios { becomes_true, kill, move_clock, start, wait }
import ../share/lilies { Lily }
import ./account { joined }
import ./helpers/crowd { crowded_pond }
import ./helpers/dice { load_dice }
import ./helpers/friends { Friends, gather, rename, sample_folds, sample_spots }
import ./helpers/rivals { gather_for_match, going_on, spots_at }
import ./hosting
import ./main { play }

with scenarios, test_tabs

const since = "Since your last petal"
const anns_drift = "Ann folded “Drift forward” around the pink lily."
const bos_turn = "Bo folded “Turn left” around the white lily."
const cys_skip = "Cy folded “Skip the next petal” around the gold lily."

// The list's heading, and then its lines.
fn list(tab: BrowserTab) -> List<Text> { tab.texts(css(".catch-up :is(h2, li)")) }

// The petals that are marked as new. Each lily's innermost is 1.
fn marks(tab: BrowserTab) -> List<Text> {
  var found = List<Text>()
  for lily in Lily.all {
    for number in 1..=6 {
      mark = css(".petals.lily-{lily.name} > :nth-last-child({number}) .new", text: "New")
      if tab.is_visible(mark) { found.push("{lily.name} {number}") }
    }
  }

  found
}

fn has_no_news(tab: BrowserTab) -> Bool { tab.count(css(".catch-up, .new")) == 0 }

// A round in the order Ann, Bo, Cy, in which each has folded once.
fn once_around() -> Friends {
  friends = gather(["Ann", "Bo", "Cy"])
  load_dice(sample_spots)
  _ = friends.start()
  friends.fold(:pink, :drift)
  friends.fold(:white, :left)
  friends.fold(:gold, :skip)
  friends
}

test "those who haven't folded are shown the round so far, as it happens" {
  play(() => {
    (friends, di) = (gather(["Ann", "Bo", "Cy"]), joined("Di"))
    load_dice(sample_spots)
    _ = friends.start()
    friends.admit(di)
    tabs = (friends.people + [di]).map(person => person.open_tab("{friends.address()}/rounds/1"))
    expect tabs.all(tab => has_no_news(tab))

    friends.fold(:pink, :drift)
    wait(2s)
    expect has_no_news(tabs[0]) and tabs[0].is_visible("Bo is folding")
    for tab in tabs[1..] {
      expect list(tab) == ["So far", anns_drift] and marks(tab) == ["pink 1"]
    }
  })
}

test "each player's list goes from their own last petal, and only their fold empties it" {
  play(() => {
    friends = once_around()
    [ann, bo, cy] = friends.names.map(name => friends.round_tab(name)) else never
    expect list(ann) == [since, bos_turn, cys_skip] and marks(ann) == ["gold 1", "white 1"]
    expect list(bo) == [since, cys_skip] and marks(bo) == ["gold 1"]
    expect has_no_news(cy)

    ann.click("Pink lily")
    ann.click("Turn right")
    expect marks(ann) == ["gold 1", "white 1"]
    ann.click("Fold “Turn right” around the pink lily")
    expect has_no_news(ann)
    anns_turn = "Ann folded “Turn right” around the pink lily."
    expect becomes_true(2s, () => list(bo) == [since, cys_skip, anns_turn])
    expect marks(bo) == ["pink 2", "gold 1"]
  })
}

test "the list outlasts a turn that's passed on, a reload, a change of device and a restart" {
  play(() => {
    friends = once_around()
    (ann, bo) = (friends.round_tab("Ann"), friends.round_tab("Bo"))
    move_clock(2m)
    expect becomes_true(5s, () => bo.is_visible("Pass the turn on"))
    bo.click("Pass the turn on")
    friends.fold(:pink, :glide)

    lines: List<Text> = [
      since,
      bos_turn,
      cys_skip,
      "Bo folded “Glide forward two” around the pink lily.",
    ]
    expect becomes_true(2s, () => list(ann) == lines)
    ann.reload()
    expect list(ann) == lines
    phone = friends.host().open_tab(ann.address(), browser: "Ann's phone")
    expect list(phone) == lines

    kill()
    start([])
    for tab in [ann, phone] {
      tab.reload()
      expect list(tab) == lines and marks(tab) == ["pink 2", "gold 1", "white 1"]
    }
  })
}

test "a line loses its instruction once its petal is covered, and a guess doesn't fill it in" {
  play(() => {
    friends = once_around()
    cy = friends.round_tab("Cy")
    friends.fold(:white, :glide)
    expect becomes_true(2s, () => cy.has_text(css(".catch-up"), "Ann folded “Glide forward two”"))

    friends.fold(:white, :back)
    lines: List<Text> = [
      since,
      "Ann folded a petal around the white lily. It's now covered.",
      "Bo folded “Drift back” around the white lily.",
    ]
    expect becomes_true(2s, () => list(cy) == lines)
    cy.click("Guess white petal 2")
    cy.click(test_tabs.role(:menuitemradio, "Turn around"))
    expect list(cy) == lines and marks(cy) == ["white 2", "white 3"]
  })
}

test "someone who has gone is listed by the name that they had, and watches if they come back" {
  play(() => {
    friends = once_around()
    friends.leave("Bo")
    rename(friends.named("Bo"), "Rob")
    ann = friends.round_tab("Ann")
    expect list(ann) == [since, bos_turn, cys_skip]

    friends.rejoin("Bo")
    expect becomes_true(2s, () => list(ann) == [since, bos_turn.replace("Bo", "Rob"), cys_skip])
    expect list(friends.round_tab("Bo"))
      == ["So far", anns_drift, bos_turn.replace("Bo", "You"), cys_skip]
  })
}

test "someone with the same name as mine doesn't empty my list" {
  play(() => {
    friends = once_around()
    rename(friends.named("Cy"), "Ann")
    expect list(friends.round_tab("Ann")) == [since, bos_turn, cys_skip.replace("Cy", "Ann")]
  })
}

test "the frog's petal is listed as Frog's" {
  play(() => {
    friends = gather(["Ann"])
    friends.host().send(Server.hosting.set_frog(friends.pond_id, true))
    load_dice(sample_spots)
    _ = friends.start()
    friends.fold(:pink, :drift)
    tab = friends.round_tab("Ann")
    expect becomes_true(10s, () => tab.is_visible("Your turn"))
    expect list(tab) is [heading, line] and heading == since and line.starts_with("Frog folded “")
  })
}

test "a round that has opened has no list, even in a replay, and the next begins with none" {
  play(() => {
    friends = gather_for_match(["Ann", "Bo"])
    load_dice(spots_at([1, 2]))
    _ = friends.start()
    for (lily, instruction) in sample_folds[..17] { friends.fold(lily, instruction) }
    tabs = friends.names.map(name => friends.round_tab(name))
    expect marks(tabs[1]) == ["gold 6"]

    friends.fold(:white, :left)
    expect becomes_true(2s, () => tabs.all(tab => tab.is_visible("Every petal is folded")))
    expect tabs.all(tab => has_no_news(tab))
    for tab in tabs {
      tab.click("To the end")
      expect has_no_news(tab)
      tab.click("Replay")
      wait(10s)
      expect has_no_news(tab)
    }

    _ = friends.host().send(going_on(friends, 1))
    for tab in tabs {
      tab.visit("{friends.address()}/rounds/2")
      expect tab.has_text(css(".banner"), "Petal 1 of 18.") and has_no_news(tab)
    }
  })
}

test "the list goes when its round is called off" {
  play(() => {
    friends = once_around()
    tab = friends.round_tab("Ann")
    for name in ["Bo", "Cy"] { friends.leave(name) }
    expect becomes_true(2s, () => tab.is_visible("Round 1 was called off")) and has_no_news(tab)
  })
}

// ## Layout

test "at 1280 by 800 a list of five is in view, and no button has moved to make room for it" {
  set_time_limit(2m)
  play(() => {
    friends = gather_for_match(["Ann", "Bo", "Cy", "Di", "Ed", "Flo"])
    _ = friends.start()
    tab = friends.round_tab(friends.order()[5])
    buttons = css(".lily-card, .picker button, .fold")
    before = tab.bounding_boxes(buttons)
    for (lily, instruction) in sample_folds[..5] { friends.fold(lily, instruction) }
    expect becomes_true(2s, () => list(tab).size == 1 + 5)

    box = tab.bounding_box(css(".catch-up"))
    expect box.y + box.height <= 800.0 and not box.overlaps(tab.bounding_box(css(".board")))
    expect tab.bounding_boxes(buttons) == before
  })
}

test "on a phone, the longest list of new petals follows the first screen, before the scorecard" {
  set_time_limit(2m)
  play(() => {
    friends = crowded_pond(:match)
    for (lily, instruction) in sample_folds[14..17] { friends.fold(lily, instruction) }
    watcher = friends.names[5]
    friends.leave(watcher)
    friends.rejoin(watcher)
    tab = friends.phone_tab(watcher)
    expect tab.count(css(".catch-up li")) == 17 and not tab.overflows_horizontally(css("html"))
    (list, card) = (tab.bounding_box(css(".catch-up")), tab.bounding_box(css(".scorecard-panel")))
    expect list.y >= 800.0 and card.y >= list.y + list.height

    tab.hover(css(".catch-up li:last-child"))
    expect 0.0 <= tab.bounding_box(css(".catch-up li:last-child")).y < 800.0
  })
}
