// The screens of a match, from choosing one to its last round.
import test_tabs { css }
import server/scenarios { becomes_true, wait }
import ./account { joined }
import ./helpers/friends { gather }
import ./helpers/rivals { gather_for_match, going_on, play_match }
import ./hosting
import ./main { play }

with scenarios, test_tabs

test "the host chooses a match, which the pond remembers for Start and for Play again" {
  play(() => {
    friends = gather(["Ann", "Bo"])
    (host, guest) =
      (friends.host().open_tab(friends.address()), friends.named("Bo").open_tab(friends.address()))
    expect host.attribute("Single round", "aria-pressed") == "true"
    host.click("Match")
    host.reload()
    expect host.attribute("Match", "aria-pressed") == "true"
    expect becomes_true(2s, () => guest.is_visible("A match, from round 1"))
    expect not guest.is_visible("Single round")

    host.click("Start the match")
    for tab in [host, guest] {
      expect becomes_true(2s, () => tab.is_visible("Round 1 · 1 of 2 in the match"))
    }

    friends.finish()
    for tab in [host, guest] {
      expect becomes_true(1m, () => tab.is_visible("Next round"))
      expect not tab.is_visible("Play again")
    }

    guest.click("Next round")
    expect guest.is_visible("Round 2 · 2 of 2 in the match")
    expect becomes_true(2s, () => host.is_visible("Go to round 2"))
    host.click("Go to round 2")
    friends.finish()
    expect becomes_true(1m, () => host.is_visible("Play again"))
    expect not guest.is_visible("Next round")
    host.click("Play again")
    expect host.is_visible("Round 3 · 1 of 2 in the match")
  })
}

test "two who press Next round together are both taken to it, and so is one who presses late" {
  play(() => {
    friends = gather_for_match(["Ann", "Bo", "Cy"])
    play_match(friends, [[1, 2, 3]])
    [ann, bo, cy] = friends.names.map(name => friends.round_tab(name)) else never
    for tab in [ann, bo, cy] { tab.click("To the end") }
    ann.set_network(:offline)
    bo.set_network(:late_request(1s))
    cy.set_network(:late_request(3s))
    for tab in [bo, cy] { tab.click("Next round") }
    wait(20s)
    expect [bo, cy].all(tab => tab.address() == "{friends.address()}/rounds/2")

    friends.finish()
    ann.click("Next round")
    ann.set_network(:ok)
    expect becomes_true(20s, () => ann.address() == "{friends.address()}/rounds/2")
    expect friends.pond().latest_round == 2
  })
}

test "between rounds, the list and the gathering say how far the match has got" {
  play(() => {
    friends = gather_for_match(["Ann", "Bo", "Cy"])
    play_match(friends, [[1, 2, 3]])
    expect friends.named("Bo").open_tab("/").texts(css(".badge")) == ["Match: 1 of 3 played"]

    // The host can only remove those who are watching.
    friends.admit(joined("Di"))
    friends.host().send(Server.hosting.set_frog(friends.pond_id, true))
    host = friends.host().open_tab(friends.address())
    expect host.is_visible("Match: 1 of 3 played") and not host.is_visible("Start the match")
    expect host.count(css(".people button")) == 2 and host.is_visible("Remove Di")
    host.click("Remove Frog")
    expect host.texts(css(".people .name")) == ["Ann (you)", "Bo", "Cy", "Di"]
    host.click("Leisurely")
    expect friends.pond().pace is :leisurely

    guest = friends.named("Bo").open_tab(friends.address())
    guest.click("Leave this pond")
    expect guest.is_visible("You'll be out of this match for good, even if you come back.")
    guest.click("Cancel")
    guest.click("Next round")
    for tab in [host, guest] {
      expect becomes_true(2s, () => tab.is_visible("Round 2 · 2 of 3 in the match"))
    }

    host.click("Gathering")
    expect host.is_visible("It's 2 of 3 in the match.") and not host.is_visible("Next round")
  })
}

test "someone who joins during a match is told that they're watching, and can't go on with it" {
  play(() => {
    (friends, cy) = (gather_for_match(["Ann", "Bo"]), joined("Cy"))
    play_match(friends, [[1, 2]])
    friends.admit(cy)
    tab = cy.open_tab("{friends.address()}/rounds/1")
    tab.click("To the end")
    expect not tab.is_visible("Next round")
    tab.click("Back to the gathering")
    expect tab.is_visible("You're watching, and will play after the match.")
    expect not tab.is_visible("Next round")

    _ = friends.host().send(going_on(friends, 1))
    watching = "Petal 1 of 18. You're watching, and will play after the match."
    expect becomes_true(2s, () => tab.is_visible(watching))
  })
}
