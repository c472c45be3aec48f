// Tours of the screens, at their fullest and with the longest names. How one screen is laid out is
// tested with the rest of that screen.
import test_tabs { css }
import server/scenarios
import ../share/format { Format }
import ./helpers/crowd { crowded_pond }
import ./invitations
import ./main { play }
import ./ponds

with scenarios, test_tabs

test "no screen is wider than a small phone" {
  set_time_limit(2m)
  play(() => {
    friends = crowded_pond(each(Format.all))
    tab = friends.host().open_tab("/")
    tab.resize(340, 700)
    pond = friends.address()
    for address in [
      "/",
      "/how-to-play",
      "/join/{friends.code()}",
      pond,
      "{pond}/scores",
      "{pond}/rounds/2",
      "{pond}/rounds/1",
    ] {
      tab.visit(address)
      expect (address, tab.overflows_horizontally(css("html"))) == (address, false)
    }

    tab.click("To the end")
    expect not tab.overflows_horizontally(css("html"))

    // The host comes back to find that the last of the others has won by default.
    for name in friends.names[..5] { friends.leave(name) }
    code = friends.people[5].send(Server.ponds.one(friends.pond_id)).invitation_code
    _ = friends.host().send(Server.invitations.accept(code))
    tab.visit("{pond}/rounds/2")
    expect tab.is_visible("{friends.names[5]} wins by default")
    expect not tab.overflows_horizontally(css("html"))
  })
}

test "pressing things at random doesn't break a round's screen" {
  set_time_limit(2m)
  play(() => {
    friends = crowded_pond(each(Format.all))
    friends.next_player().open_tab("{friends.address()}/rounds/{each(1, 2)}").run_random_steps(60)
  })
}
