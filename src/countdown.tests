// The time that a turn shows.
import test_tabs { BrowserTab, css }
import server/scenarios { becomes_true, move_clock, wait }
import ./helpers/friends { Friends, gather, playing }
import ./helpers/rivals { gather_for_match, going_on, play_match }
import ./helpers/screens { clock }
import ./hosting
import ./main { play, play_with_devices_ahead }

with scenarios, test_tabs

// Waits until this much of the current turn is left.
fn wait_until_left(friends: Friends, left: Duration) {
  deadline = friends.round().deadline
  wait(deadline - left - Clock.now())
}

test "a brisk turn counts down its seconds, and the next begins afresh" {
  play(() => {
    friends = playing(["ann", "bo"])
    tab = friends.round_tab("ann")
    for (left, reading) in [(107s, "1:47"), (106.1s, "1:47"), (105.9s, "1:46"), (5.5s, "0:06")] {
      wait_until_left(friends, left)
      expect clock(tab) == "{reading} left"
    }

    friends.fold(:pink, :drift)
    expect becomes_true(1s, () => clock(tab) == "2:00 left")
    wait_until_left(friends, 59.5s)
    expect clock(tab) == "1:00 left"
  })
}

test "a leisurely turn only counts down its last two minutes" {
  play(() => {
    friends = gather(["ann", "bo"])
    friends.host().send(Server.hosting.set_pace(friends.pond_id, :leisurely))
    _ = friends.start()
    tab = friends.round_tab("ann")
    expect clock(tab) == "Time runs out in 23 hours"

    tab.close()
    move_clock(24h - 3m)
    later = friends.round_tab("ann")
    wait_until_left(friends, 120.5s)
    expect clock(later) == "Time runs out in 2 minutes"
    wait(1s)
    expect clock(later) == "2:00 left"
  })
}

test "only the server says that time is up" {
  play(() => {
    friends = playing(["ann", "bo"])
    tab = friends.round_tab(friends.order()[1])
    tab.set_network(:offline)
    wait(130s)
    expect clock(tab) == "0:00 left"
    tab.set_network(:ok)
    expect becomes_true(40s, () => tab.is_visible("Pass the turn on"))
  })
}

// ## On devices whose clocks are wrong

test "a brisk turn shows the time that it has, on a page that was open or has just been loaded" {
  play_with_devices_ahead(each(-90s, 90s, 24h, -24h), () => {
    (friends, is_after_break) = (gather_for_match(["Ann", "Bo"]), each(false, true))
    if is_after_break { play_match(friends, [[1, 2]]) }
    open = friends.host().open_tab(friends.address())
    _ = if is_after_break { friends.host().send(going_on(friends, 1)) } else { friends.start() }
    began = Clock.now()
    expect becomes_true(2s, () => open.is_visible(css(".clock")))
    if is_after_break { move_clock(8m) }
    wait(began + (if is_after_break { 8m + 13.5s } else { 13.5s }) - Clock.now())
    expect clock(open) == "1:47 left" and clock(friends.round_tab("Bo")) == "1:47 left"
  })
}

test "a leisurely turn says the same on every device" {
  play_with_devices_ahead(each(0s, -90s, 90s, 24h, -24h), () => {
    friends = gather(["Ann", "Bo"])
    friends.host().send(Server.hosting.set_pace(friends.pond_id, :leisurely))
    _ = friends.start()
    move_clock(21h - 10s)
    tab = friends.round_tab("Ann")
    expect clock(tab) == "Time runs out in 3 hours"
    wait(1m)
    expect clock(tab) == "Time runs out in 2 hours"
  })
}

type Seconds = Int where 0 <= it <= 25

// A device that sleeps stops its steady clock, while the server's date moves on.
type Happening = watch(Seconds) | hide(Seconds) | sleep(Seconds) | reload | fold
type Happenings = List<Happening> where it.size <= 4

fn seconds_shown(tab: BrowserTab) -> Int? {
  (minutes, rest) = (try clock(tab).strip_suffix(" left")).cut(':')
  (try minutes.to_int()) * 60 + (try (try rest).to_int())
}

test "whatever a device's clock says, a turn shows its time to within a second" (
  seconds_ahead: i32,
  happenings: Happenings,
) {
  set_time_limit(2m)
  ahead = 1s * (Int(seconds_ahead) % 1_000_000)
  play_with_devices_ahead(ahead, () => {
    friends = playing(["Ann", "Bo"])
    tab = friends.round_tab("Ann")
    for happening in [Happening.watch(0)] + happenings {
      match happening {
        :watch(seconds) => wait(1s * seconds)
        :hide(seconds) => {
          tab.hide()
          move_clock(1s * seconds)
          tab.show()
        }
        :sleep(seconds) => {
          move_clock(1s * seconds)
          wait(2.5s)
        }
        :reload => tab.reload()
        :fold => {
          friends.fold(:pink, :left)
          wait(1s)
        }
      }

      left = friends.round().deadline - (Clock.now() - ahead)
      expect seconds_shown(tab) is some(shown) and left - 1s < 1s * shown < left + 1.1s
    }
  })
}

test "a ten-minute turn is counted down from its start" {
  play_with_devices_ahead(-90s, () => {
    friends = gather_for_match(["Ann", "Bo"])
    play_match(friends, [[1, 2]])
    _ = friends.host().send(going_on(friends, 1))
    tab = friends.round_tab("Bo")
    wait(13.5s)
    expect clock(tab) == "9:47 left"
  })
}

test "a slow reply never adds time, and doesn't upset a countdown that's running" {
  play_with_devices_ahead(-90s, () => {
    friends = playing(["Ann", "Bo"])
    (began, is_first) = (Clock.now(), each(true, false))
    tab = friends.round_tab("Ann")
    tab.set_network(each(:late_reply(1.8s), :late_request(1.8s)), only: "time_now")
    if is_first { tab.reload() }
    for seconds in 2..10 {
      wait(began + 1s * seconds + 0.5s - Clock.now())
      shown = seconds_shown(tab) else panic("it's counting down")
      expect if is_first and seconds < 5 {
        118 <= shown + seconds <= 120
      } else {
        shown + seconds == 120
      }
    }
  })
}
