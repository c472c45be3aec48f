import test_tabs { css, open_tab }
import server/scenarios { anonymous, becomes_true, kill, start, wait }
import ./account { join_by_form, joined }
import ./helpers/friends { playing }
import ./main { play }

with scenarios

test "a pond is made once, even if the call is sent again after the server is killed" {
  play(() => {
    ann = joined("ann")
    same_call = ann.with_header("idempotency-key", "k1")
    id = same_call.send(Server.ponds.create("Mill Pond"))
    kill()
    start([])
    expect same_call.send(Server.ponds.create("Mill Pond")) == id
    expect ann.send(Server.ponds.mine()).map(pond => pond.id) == [id]
  })
}

test "only its members have a pond in their list" {
  play(() => {
    _ = joined("ann").send(Server.ponds.create("Mill Pond"))
    expect joined("bo").send(Server.ponds.mine()).is_empty()
    expect anonymous().send(Server.ponds.mine()) fails e and e.kind is :signed_out
  })
}

test "a newcomer makes ponds, and finds them listed newest first" with test_tabs {
  play(() => {
    tab = open_tab("/")
    join_by_form(tab, "ann")
    expect tab.has_text(css(".empty"), "You aren't at any pond yet")
    tab.type("Name a new pond", " ")
    tab.click("Make a pond")
    expect tab.is_visible("Give the pond a name of up to 40 characters.")

    for name in ["Mill Pond", "Duck Pond"] {
      tab.type("Name a new pond", name)
      tab.click("Make a pond")
      tab.visit("/")
    }

    expect tab.texts(css(".pond-card h2")) == ["Duck Pond", "Mill Pond"]
  })
}

test "the pond where it's your turn is listed first, and its card leads to the round"
    with test_tabs {
  play(() => {
    friends = playing(["ann", "bo"])
    [first, second] = friends.order() else never
    _ = friends.named(second).send(Server.ponds.create("Duck Pond"))
    tab = friends.named(second).open_tab("/")
    expect tab.texts(css(".pond-card .badge")) == ["Gathering", "{first} is folding"]
    expect tab.texts(css(".pond-card p")) == [second, "ann and bo"]

    friends.fold(:gold, :left)
    expect becomes_true(2s, () => tab.texts(css(".pond-card .badge")) == ["Your turn", "Gathering"])
    expect tab.count(css(".yours .folded")) == 1
      and tab.count(css(".yours .lily-gold .folded")) == 1
    wait(1s)
    tab.click("Mill Pond")
    expect tab.address() == "{friends.address()}/rounds/1"
  })
}

test "a card leads to a round that has opened, and to the gathering if it was called off"
    with test_tabs {
  play(() => {
    friends = playing(["Ann", "Bo"])
    friends.finish()
    tab = friends.host().open_tab("/")
    expect tab.texts(css(".pond-card .badge")) == ["Round 1 has opened"]
    tab.click("Mill Pond")
    expect tab.address() == "{friends.address()}/rounds/1"

    _ = friends.start()
    friends.leave("Bo")
    tab.visit("/")
    expect tab.texts(css(".pond-card .badge")) == ["Round 2 was called off"]
    tab.click("Mill Pond")
    expect tab.address() == friends.address()
  })
}

test "a hidden tab's title says when it's your turn" with test_tabs {
  play(() => {
    friends = playing(["ann", "bo"])
    tab = friends.named(friends.order()[1]).open_tab("/")
    expect tab.title() == "Your ponds"
    tab.hide()
    friends.fold(:gold, :left)
    expect becomes_true(20s, () => tab.title() == "Your turn at 1 pond")
  })
}

test "a hidden tab that's still on the last round says when it's your turn in the next"
    with test_tabs {
  play(() => {
    friends = playing(["ann", "bo"])
    friends.finish()
    tab = friends.round_tab("bo")
    tab.hide()
    _ = friends.start()
    if friends.order()[0] == "ann" { friends.fold(:gold, :left) }
    expect becomes_true(20s, () => tab.title() == "Your turn at Mill Pond")
  })
}

test "each of a pond's screens has Your turn as its title just when it is" with test_tabs {
  (path, usual) = each(
    ("", "Mill Pond"),
    ("/scores", "Scores at Mill Pond"),
    ("/rounds/1", "Round 1 at Mill Pond"),
    ("/rounds/2", "Round 2 at Mill Pond"),
  )
  play(() => {
    friends = playing(["ann", "bo"])
    friends.finish()
    _ = friends.start()
    tab = friends.named(friends.order()[1]).open_tab("{friends.address()}{path}")
    expect tab.title() == usual
    tab.hide()
    for title in ["Your turn at Mill Pond", usual] {
      friends.fold(:gold, :left)
      expect becomes_true(20s, () => tab.title() == title)
    }
  })
}
