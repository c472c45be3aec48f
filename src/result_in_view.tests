// At 1280 by 800, how a match stands is in view as soon as it's shown.
import test_tabs { BrowserTab, css }
import server/scenarios { becomes_true, wait }
import ../share/lilies { Lily }
import ./helpers/friends { Friends }
import ./helpers/rivals { gather_for_match, going_on, play_match }
import ./hosting
import ./main { play }
import ./pond { PondName }

with scenarios, test_tabs

const six: List<Text> = ["Ann", "Bo", "Cy", "Di", "Ed", "Flo"]

// Plays a match as far as this round's last petal. Every petal is "Turn left", so everyone is
// level.
fn play_until_last_petal(friends: Friends, round_number: Int) {
  _ = friends.start()
  for number in 1..=round_number {
    for i in 0..17 { friends.fold(Lily.all[i % 3], :left) }
    if number == round_number { return }
    fold_last_petal(friends)
    _ = friends.host().send(going_on(friends, number))
  }
}

fn fold_last_petal(friends: Friends) { friends.fold(:white, :left) }

fn scroll(tab: BrowserTab, pixels: F64) { tab.scroll_by(css(".shell > header"), 0.0, pixels) }
fn top_of_page(tab: BrowserTab) -> F64 { tab.bounding_box(css("main")).y }

// The page isn't scrolled past its heading. The scorecard, and the champion if there should be one,
// are wholly in view below the top bar.
fn expect_result_in_view(tab: BrowserTab, has_champion: Bool) {
  expect tab.bounding_box(css("h1")).y >= 0.0
  bar = tab.bounding_box(css(".shell > header"))
  boxes = tab.bounding_boxes(css(".champion, .scorecard-panel"))
  expect boxes.size == if has_champion { 2 } else { 1 }
  for box in boxes {
    expect box.y >= bar.y + bar.height and box.y + box.height <= 800.0
    expect box.x >= 0.0 and box.x + box.width <= 1280.0
  }
}

test "once the lilies have landed, the whole scorecard is in view, and at last the champion" {
  set_time_limit(2m)
  play(() => {
    longest = ["a", "b", "c"].map(letter => "{letter}{"w".repeat(29)}")
    (names, distances): (List<Text>, List<Int>) = each(
      (["Ann", "Bo", "Cy"], [1, 2, 3]),
      (longest, [1, 1, 2]),
      (["Ann", "Bo", "Cy", "Di", "Ed", "Flo"], [1, 1, 2, 2, 3, 3]),
    )
    friends = gather_for_match(names)
    play_match(friends, List.filled(names.size, distances))
    tab = friends.named(names[2]).open_tab("{friends.address()}/rounds/1")
    tab.click("To the end")
    expect_result_in_view(tab, false)

    tab.click("Go to round {names.size}")
    expect becomes_true(1m, () => tab.is_visible("Replay"))
    expect_result_in_view(tab, true)
  })
}

test "the result comes into view as the lilies land, and the page can then be scrolled" {
  set_time_limit(2m)
  play(() => {
    (count, round_number) = each((3, 3), (6, 6), (3, 1))
    friends = gather_for_match(six[..count])
    play_until_last_petal(friends, round_number)
    tab = friends.round_tab("Ann")
    scroll(tab, 2000.0)
    expect top_of_page(tab) < 0.0
    fold_last_petal(friends)
    expect becomes_true(1m, () => tab.is_visible("Replay"))
    expect_result_in_view(tab, round_number == count)

    scroll(tab, 300.0)
    scrolled = top_of_page(tab)
    friends.host().send(Server.hosting.set_pace(friends.pond_id, :leisurely))
    wait(10s)
    expect scrolled < 0.0 and top_of_page(tab) == scrolled
  })
}

// Each way in which a screen that's open can come to show a result.
type Reveal = landing | skipping | replaying | leaving_between_rounds | leaving_during_round

test "however a result is revealed, it comes into view from the foot of the page" {
  set_time_limit(2m)
  play(() => {
    way = each(Reveal.all)
    is_by_default = way is :leaving_between_rounds | :leaving_during_round
    friends = gather_for_match(six[..4])
    play_until_last_petal(friends, if is_by_default { 1 } else { 4 })
    if way is not :leaving_during_round { fold_last_petal(friends) }
    tab = friends.round_tab("Ann")
    if way is :replaying | :leaving_between_rounds { tab.click("To the end") }
    if way is :replaying { tab.click("Replay") }
    if way is :skipping { tab.focus("To the end") }

    scroll(tab, 2000.0)
    expect top_of_page(tab) < 0.0
    if way is :skipping { tab.press("enter") }
    if is_by_default {
      for name in six[1..4] { friends.leave(name) }
    }

    expect becomes_true(1m, () => tab.is_visible(css(".champion")))
    expect_result_in_view(tab, true)
  })
}

// ## Long names

test "those with the widest names share a match, and every winner's row is in view" {
  set_time_limit(2m)
  play(() => {
    names = ["A", "B", "C", "D", "E", "F"][..each(3, 6)].map(letter => letter + "W".repeat(29))
    friends = gather_for_match(names, pond_name: PondName.of("W".repeat(40)) else never)
    play_until_last_petal(friends, names.size)
    fold_last_petal(friends)
    tab = friends.round_tab(names[0])
    tab.click("To the end")
    expect_result_in_view(tab, true)
    expect tab.count(css(".scorecard .player > svg")) == names.size
    expect tab.texts(css(".champion h2"))
      == ["You, {names[1..names.size - 1].join(", ")} and {names[names.size - 1]} share the match"]
  })
}

type Ending = shared_by_all | won_by_one | won_by_default

// Ed looks on, so that a lone winner is shown by name.
test "the result fits whatever the names' letters and lengths, and whoever wins" {
  set_time_limit(2m)
  play(() => {
    friends = gather_for_match(six, pond_name: PondName.of("‱".repeat(40)) else never)
    ending = each(Ending.all)
    match ending {
      :shared_by_all => {
        play_until_last_petal(friends, 6)
        fold_last_petal(friends)
      }
      :won_by_one => play_match(friends, List.filled(6, [0, 1, 1, 2, 2, 3]))
      :won_by_default => {
        _ = friends.start()
        for name in six[1..] { friends.leave(name) }
      }
    }

    if ending is not :won_by_default { friends.leave("Ed") }
    friends.rejoin("Ed")
    tab = friends.round_tab("Ed")
    if ending is not :won_by_default { tab.click("To the end") }
    for letters in ["W", "‱", "😀", "ש", "W "] {
      for length in [2, 7, 12, 17, 29] {
        names = six.map(name => name[..1] + letters.repeat(length / letters.char_count()))
        _ = friends.renamed(names)
        expect becomes_true(2s, () => tab.has_text(css(".scorecard"), names[0].trim()))
        expect_result_in_view(tab, true)
        expect not tab.overflows_horizontally(css("html, h2"))
      }
    }
  })
}
