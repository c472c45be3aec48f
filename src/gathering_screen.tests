// The screen on which friends wait for a round. hosting.tests has how its lilies are floated.
import test_tabs
import server/scenarios { becomes_true }
import ./helpers/friends { gather }
import ./main { play }

with scenarios, test_tabs

test "when the host starts a round, everyone who is waiting is taken to it" {
  play(() => {
    friends = gather(["ann", "bo"])
    host = friends.host().open_tab(friends.address())
    guest = friends.named("bo").open_tab(friends.address())
    expect not guest.is_visible("Start round 1")
    host.click("Start round 1")
    expect host.address() == "{friends.address()}/rounds/1"
    expect becomes_true(2s, () => guest.address() == host.address())

    guest.click("Gathering")
    expect guest.is_visible("Round 1 is being played")
  })
}

test "a host who is alone can't start" {
  play(() => {
    friends = gather(["ann"])
    expect friends.host().open_tab(friends.address()).is_disabled("Start round 1")
  })
}

test "the host and a guest are each told of the pace and the match that the host chose" {
  play(() => {
    friends = gather(["Ann", "Bo"])
    [ann, bo] = friends.people.map(person => person.open_tab(friends.address())) else never
    ann.click("Leisurely")
    ann.click("Match")
    for tab in [ann, bo] {
      expect becomes_true(2s, () => tab.is_visible("A match, from round 1"))
    }

    expect ann.is_visible("Up to a day a turn, with a round for each player")
    expect bo.is_visible(
      "The host is floating the lilies. You'll be dealt a secret spot when the round starts, and will have a day a turn."
    )
  })
}
