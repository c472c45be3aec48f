// Every screen, at its fullest and with the longest names.
import test_tabs { css }
import server/scenarios
import ./friends { Friends, gather, sample_folds }
import ./main { play }

with scenarios, test_tabs

fn crowded_pond() -> Friends {
  friends = gather(["a", "b", "c", "d", "e", "f"].map(letter => "{letter}{"w".repeat(29)}"))
  _ = friends.start()
  friends.finish()
  _ = friends.start()
  for (lily, instruction) in sample_folds[..14] { friends.fold(lily, instruction) }
  friends
}

test "no screen is wider than a small phone" {
  set_time_limit(2m)
  play(() => {
    friends = crowded_pond()
    tab = friends.host().open_tab("/")
    tab.resize(340, 700)
    pond = friends.address()
    for address in [
      "/",
      "/how-to-play",
      "/join/{friends.code()}",
      pond,
      "{pond}/scores",
      "{pond}/rounds/2",
      "{pond}/rounds/1",
    ] {
      tab.visit(address)
      expect (address, tab.overflows_horizontally(css("html"))) == (address, false)
    }

    tab.click("To the end")
    expect not tab.overflows_horizontally(css("html"))
  })
}

test "pressing things at random doesn't break a round's screen" {
  set_time_limit(2m)
  play(() => {
    friends = crowded_pond()
    friends.next_player().open_tab("{friends.address()}/rounds/{each(1, 2)}").run_random_steps(60)
  })
}
