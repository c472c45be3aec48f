import tasks
import test_tabs { css, open_tab }
import server/scenarios { anonymous, becomes_true }
import ./account { join_by_form, joined }
import ./helpers/friends { gather }
import ./hosting
import ./main { play }
import ./ponds

with scenarios

test "a newcomer follows a link, makes an account and appears at the pond" with test_tabs {
  play(() => {
    friends = gather(["ann"])
    host = friends.host().open_tab(friends.address())
    host.click("Copy link")
    link = host.copied() else ""
    expect link.starts_with("http") and link.ends_with("/join/{friends.code()}")

    guest = open_tab("/join/{friends.code()}", browser: "phone")
    join_by_form(guest, "bo")
    expect guest.is_visible("Mill Pond") and guest.is_visible("ann is there.")
    guest.click("Join this pond")
    expect guest.address() == friends.address()
    expect becomes_true(2s, () => host.texts(css(".people .name")) == ["ann (you)", "bo"])
    expect host.is_visible("Remove bo") and host.is_visible("Replace link")
    expect not guest.is_visible("Remove ann") and not guest.is_visible("Replace link")
  })
}

test "accepting twice takes one seat" {
  play(() => {
    friends = gather(["ann", "bo"])
    friends.admit(friends.named("bo"))
    expect friends.pond().people.map(person => person.name) == ["ann", "bo"]
  })
}

test "a full pond's link offers a member the way in, and a newcomer a seat once one is free"
    with test_tabs {
  play(() => {
    friends = gather(["Ann", "Bo", "Cy", "Di", "Ed"])
    friends.host().send(Server.hosting.set_frog(friends.pond_id, true))
    (link, full) = ("/join/{friends.code()}", "This pond is full. You can join if someone leaves.")
    flo = joined("Flo").open_tab(link)
    expect flo.is_visible("Ann, Bo, Cy, Di, Ed and Frog are there.")
    expect flo.is_visible(full) and not flo.is_visible("Join this pond")

    bo = friends.named("Bo").open_tab(link)
    expect bo.is_visible("Go to the pond") and not bo.is_visible(full)

    friends.leave("Ed")
    expect becomes_true(2s, () => flo.is_visible("Join this pond")) and not flo.is_visible(full)
  })
}

test "three people race for the last seat, and one gets it" {
  play(() => {
    friends = gather(["ann", "bo", "cy", "di", "ed"])
    accepting = friends.accepting()
    rivals = ["flo", "gus", "hal"].map(name => joined(name))
    simulate(only: [], () => {
      replies = tasks.map_index(3, i => rivals[i].post_call(accepting))
      expect replies.count(reply => reply.status() == 200) == 1
      expect replies.count(reply => reply.contains("This pond is full")) == 2
      expect friends.pond().people.size == 6
    })
  })
}

test "a stranger can't see a pond, or get in without its link" {
  play(() => {
    (friends, stranger) = (gather(["ann"]), joined("mal"))
    id = friends.pond_id
    expect stranger.send(Server.ponds.one(id)) fails e and e.kind is :not_found
    expect stranger.send(Server.invitations.accept(id)) fails e and e.kind is :not_found
    expect stranger.send(Server.invitations.replace_link(id)) fails e and e.kind is :not_found
    expect stranger.send(Server.invitations.look(friends.code())).pond_id is none
    expect anonymous().send(Server.invitations.look(friends.code())) fails e
      and e.kind is :signed_out
  })
}

test "only the host removes someone, who then can't come back by the old link" {
  play(() => {
    friends = gather(["ann", "bo", "cy"])
    (bo, cy, old_code) = (friends.named("bo"), friends.named("cy"), friends.code())
    removing = friends.removing("cy")
    expect bo.send(removing) fails e and e.kind is :forbidden
    expect bo.send(Server.invitations.replace_link(friends.pond_id)) fails e
      and e.kind is :forbidden

    friends.host().send(removing)
    expect cy.send(Server.ponds.one(friends.pond_id)) fails e and e.kind is :not_found
    expect cy.send(Server.invitations.accept(old_code)) fails e and e.kind is :not_found
    expect friends.host().send(removing) fails e and e.message == "They've already left the pond."
  })
}

test "a link that has been replaced says so" with test_tabs {
  play(() => {
    friends = gather(["ann"])
    old_code = friends.code()
    host = friends.host().open_tab(friends.address())
    host.click("Replace link")
    host.click("Replace it")
    expect joined("bo").open_tab("/join/{old_code}").has_text(css("h1"), "This link doesn't work")
  })
}
