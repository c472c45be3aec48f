// Every screen, at its fullest and with the longest names.
import test_tabs { BrowserTab, css, open_blank_tab }
import server/scenarios { becomes_true, move_clock }
import ./friends { Friends, gather, sample_folds }
import ./invitations
import ./main { play }
import ./ponds

with scenarios, test_tabs

fn crowded_pond() -> Friends {
  friends = gather(["a", "b", "c", "d", "e", "f"].map(letter => "{letter}{"w".repeat(29)}"))
  _ = friends.start()
  friends.finish()
  _ = friends.start()
  for (lily, instruction) in sample_folds[..14] { friends.fold(lily, instruction) }
  friends
}

test "no screen is wider than a small phone" {
  set_time_limit(2m)
  play(() => {
    friends = crowded_pond()
    tab = friends.host().open_tab("/")
    tab.resize(340, 700)
    pond = friends.address()
    for address in [
      "/",
      "/how-to-play",
      "/join/{friends.code()}",
      pond,
      "{pond}/scores",
      "{pond}/rounds/2",
      "{pond}/rounds/1",
    ] {
      tab.visit(address)
      expect (address, tab.overflows_horizontally(css("html"))) == (address, false)
    }

    tab.click("To the end")
    expect not tab.overflows_horizontally(css("html"))

    // The host comes back to find that the last of the others has won by default.
    for person in friends.people[..5] { person.send(Server.invitations.leave(friends.pond_id)) }
    code = friends.people[5].send(Server.ponds.one(friends.pond_id)).invitation_code
    _ = friends.host().send(Server.invitations.accept(code))
    tab.visit("{pond}/rounds/2")
    expect tab.is_visible("{friends.names[5]} wins by default")
    expect not tab.overflows_horizontally(css("html"))
  })
}

// The second round's screen, on a phone with a touch screen.
fn phone(friends: Friends, name: Str) -> BrowserTab {
  friends.round_tab(name).close()  // This signs their browser in.
  tab = open_blank_tab(browser: name)
  tab.add_touch_screen()
  tab.resize(390, 800)
  tab.visit("{friends.address()}/rounds/2")
  tab
}

// The pond is large enough to read, and it and each of a turn's buttons are wholly in view, with
// none over another.
fn expect_turn_fits(tab: BrowserTab) {
  boxes = tab.bounding_boxes(css(".board, .lily-card, .picker button, .fold"))
  expect boxes.size == 1 + 3 + 7 + 1 and boxes[0].height >= 200.0
  expect tab.bounding_box(css("h1")).y >= 0.0  // It hasn't scrolled.
  for i, box in boxes {
    expect box.x >= 0.0 and box.x + box.width <= 390.0 and box.y + box.height <= 800.0
    expect box.height >= 40.0 and not boxes[..i].any(other => other.overlaps(box))
  }
}

test "on a phone, the pond stays in view while a player chooses and folds" {
  set_time_limit(2m)
  play(() => {
    friends = crowded_pond()
    (tab, host) = (phone(friends, friends.order()[0]), phone(friends, friends.names[0]))
    for choice in [
      "White lily",
      "Skip the next petal",
      "Fold “Skip the next petal” around the white lily",
    ] {
      expect_turn_fits(tab)
      tab.tap(choice)
    }

    expect friends.round().petal_count() == 15

    // The banner is at its tallest for a host who may remove a late player.
    if friends.order()[0] == friends.names[0] { friends.fold(:white, :left) }
    move_clock(2m)
    expect becomes_true(5s, () => host.is_visible("Pass the turn on"))
    expect_turn_fits(host)
  })
}

test "pressing things at random doesn't break a round's screen" {
  set_time_limit(2m)
  play(() => {
    friends = crowded_pond()
    friends.next_player().open_tab("{friends.address()}/rounds/{each(1, 2)}").run_random_steps(60)
  })
}
