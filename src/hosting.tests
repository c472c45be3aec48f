import test_tabs { css }
import server/scenarios { becomes_true, wait }
import ../share/grid { Square }
import ./helpers/friends { gather }
import ./helpers/screens { drawn_at }
import ./main { play }

with scenarios

test "the host moves and turns a lily, and a friend sees it" with test_tabs {
  play(() => {
    friends = gather(["ann", "bo"])
    host = friends.host().open_tab(friends.address())
    guest = friends.named("bo").open_tab(friends.address())
    expect drawn_at(guest, :gold) == "translate(550px, 150px)"

    host.click("Gold lily")
    host.click("Float the gold lily on C5")
    host.click("Turn it")
    expect becomes_true(
      2s,
      () => guest.count(css("[aria-label='Gold lily on C5, facing west']")) == 1,
    )
    expect drawn_at(guest, :gold) == "translate(250px, 450px)"
    expect guest.attribute(css(".board .lily-gold .turning"), "style")?.contains("rotate(270deg)")
      == true
    expect drawn_at(guest, :pink) == "translate(150px, 250px)"
    expect not guest.is_visible("Turn it")
  })
}

test "only the host floats a lily, and only on open water that's free" {
  play(() => {
    friends = gather(["ann", "bo"])
    free = Square { column: 3, row: 3 }
    expect friends.named("bo").send(Server.hosting.float_lily(friends.pond_id, :gold, free)) fails e
      and e.kind is :forbidden
    expect friends.named("bo").send(Server.hosting.turn_lily(friends.pond_id, :gold)) fails e
      and e.kind is :forbidden

    on_bank = Square { column: 0, row: 3 }
    for square in [on_bank, lilies.first_arrangement.pink.square] {
      expect friends.host().send(Server.hosting.float_lily(friends.pond_id, :gold, square)) fails e
        and e.message == "A lily needs a square of its own, away from the bank."
    }

    expect friends.pond().arrangement == lilies.first_arrangement
  })
}

test "a lily that's turned while its move is still on the way stays where it was moved"
    with test_tabs {
  play(() => {
    friends = gather(["ann"])
    host = friends.host().open_tab(friends.address())
    host.set_network(:late_request(2s))
    host.click("Float the pink lily on C5")
    wait(1s)
    host.click("Turn it")
    wait(5s)
    expect host.count(css("[aria-label='Pink lily on C5, facing south']")) == 1
  })
}

type Press = move | turn_by_button | turn_by_square

test "no press undoes one that the host's screen hasn't caught up with" with test_tabs {
  presses = [
    each(Press.move, Press.turn_by_button, Press.turn_by_square),
    each(Press.move, Press.turn_by_button, Press.turn_by_square),
  ]

  // A button takes no second press while it's waiting.
  if presses[0] == presses[1] { return }
  is_reply_late = each(false, true)
  play(() => {
    friends = gather(["ann"])
    host = friends.host().open_tab(friends.address())
    host.set_network(if is_reply_late { :late_reply(2s) } else { :late_request(2s) })
    for press in presses {
      host.click(match press {
        :move => "Float the pink lily on C5"
        :turn_by_button => "Turn it"
        :turn_by_square => "Turn the pink lily"
      })

      wait(1s)
    }

    // It began on B3, facing east.
    wait(5s)
    pose = friends.pond().arrangement.pink
    expect (pose.square.name(), pose.heading)
      == if presses.has(:move) { ("C5", :south) } else { ("B3", :west) }
  })
}
