// The time that a turn shows, on devices whose clocks are wrong.
import test_tabs { BrowserTab, css }
import server/scenarios { becomes_true, move_clock, wait }
import ./friends { gather }
import ./hosting
import ./main { play_with_devices_ahead }
import ./rivals { gather_for_match, going_on, play_match }

with scenarios, test_tabs

fn clock(tab: BrowserTab) -> Text { tab.texts(css(".clock"))[0] }

test "a brisk turn shows the time that it has, on a page that was open or has just been loaded" {
  play_with_devices_ahead(each(-90s, 90s, 24h, -24h), () => {
    (friends, is_after_break) = (gather_for_match(["Ann", "Bo"]), each(false, true))
    if is_after_break { play_match(friends, [[1, 2]]) }
    open = friends.host().open_tab(friends.address())
    _ = if is_after_break { friends.host().send(going_on(friends, 1)) } else { friends.start() }
    began = Clock.now()
    expect becomes_true(2s, () => open.is_visible(css(".clock")))
    wait(began + (if is_after_break { 8m + 13.5s } else { 13.5s }) - Clock.now())
    expect clock(open) == "1:47 left" and clock(friends.round_tab("Bo")) == "1:47 left"
  })
}

test "a leisurely turn says the same on every device" {
  play_with_devices_ahead(each(0s, -90s, 90s, 24h, -24h), () => {
    friends = gather(["Ann", "Bo"])
    friends.host().send(Server.hosting.set_pace(friends.pond_id, :leisurely))
    _ = friends.start()
    move_clock(21h - 10s)
    tab = friends.round_tab("Ann")
    expect clock(tab) == "Time runs out in 3 hours"
    wait(1m)
    expect clock(tab) == "Time runs out in 2 hours"
  })
}
