import random
import test_tabs { css }
import server/scenarios { becomes_true, kill, start, wait }
import ../share/round_view { RoundView }
import ./account { joined }
import ./frog_strategy
import ./helpers/friends { Friends, gather }
import ./helpers/rivals { gather_for_match, going_on, play_out_with_frog }
import ./hosting
import ./main { play }
import ./matches

with scenarios

// Ann and the frog, as Ann's first turn begins.
fn ann_and_frog() -> Friends {
  friends = gather(["ann"])
  friends.host().send(Server.hosting.set_frog(friends.pond_id, true))
  _ = friends.start()
  expect becomes_true(10s, () => friends.round().is_your_turn())
  friends
}

test "someone who is alone plays a whole round with the frog" with test_tabs {
  play(() => {
    friends = gather(["ann"])
    tab = friends.host().open_tab(friends.address())
    tab.click("Invite the frog")
    expect tab.texts(css(".people .name")) == ["ann (you)", "Frog"]
    tab.click("Start round 1")

    for _ in 0..9 {
      expect becomes_true(10s, () => tab.is_visible("Your turn"))
      wait(1s)
      lily = friends.round().lilies.first_where(it => it.has_room())?.lily else never
      tab.click("{lily.title} lily")
      tab.click("Drift forward")
      tab.click("Fold “Drift forward” around the {lily.name} lily")
    }

    expect becomes_true(1m, () => tab.is_visible("Play again"))
    expect friends.round().lilies.sum(it => it.petals.count(petal => petal.author == "Frog")) == 9
  })
}

test "the frog's spot and covered petals are as secret as anyone's" {
  play(() => {
    friends = ann_and_frog()
    friends.fold(:pink, :left)
    expect becomes_true(10s, () => friends.round().is_your_turn())
    lily =
      friends.round().lilies.first_where(it => it.petals.last()?.author == "Frog")?.lily else never
    friends.fold(lily, :left)

    round = friends.round()
    expect round.lily(lily).petals
      .all(petal => (petal.instruction is none) == (petal.author == "Frog"))
    expect round.players.all(player => (player.spot is none) == (player.name == "Frog"))
  })
}

// What the frog could read when Ann saw `earlier`. She can tell, since she saw each of its petals.
fn frogs_view(earlier: RoundView, opened: RoundView) -> RoundView {
  var view = copy earlier
  for edit folded in view.lilies {
    for layer in 0..folded.petals.size {
      petal = opened.lily(folded.lily).petals[layer]
      is_readable = not petal.is_yours or layer == folded.petals.size - 1
      folded.petals[layer].instruction = if is_readable { petal.instruction } else { none }
    }
  }

  view
}

// Anyone who could replay them would try each spot in turn, and see which one fits.
test "the frog's folds can't be replayed from the times that a player is sent" {
  play(() => {
    friends = ann_and_frog()
    var frogs_turns = List<(RoundView, RoundView)>()
    while friends.round().lilies.first_where(it => it.has_room()) is some(roomy) {
      friends.fold(roomy.lily, :left)
      before = friends.round()
      if before.stage is :opened { break }
      expect becomes_true(10s, () => friends.round().turn != before.turn)
      frogs_turns.push((before, friends.round()))
    }

    opened = friends.round()
    spot = opened.players.first_where(player => not player.is_you)?.spot else never
    replayed = frogs_turns.count(((before, after)) => {
      var rng = random.new((after.deadline - 2m).ms())
      (lily, instruction) = frog_strategy.choose(frogs_view(before, opened), spot, edit rng)
      after.lily(lily).petals.get(before.lily(lily).petals.size)?.instruction == instruction
    })

    expect replayed < frogs_turns.size
  })
}

test "the frog leaves time to read a petal, and takes one turn even if the server restarts" {
  play(() => {
    friends = ann_and_frog()
    friends.fold(:pink, :left)
    count = friends.round().petal_count()
    wait(2s)
    expect friends.round().petal_count() == count
    kill()
    start([])
    wait(1m)
    expect friends.round().petal_count() == count + 1
  })
}

test "the frog takes a seat, and only the host invites it" {
  play(() => {
    friends = gather(["ann", "bo", "cy", "di", "ed"])
    (inviting, flo) = (Server.hosting.set_frog(friends.pond_id, true), joined("flo"))
    expect friends.named("bo").send(inviting) fails e and e.kind is :forbidden
    friends.host().send(inviting)
    friends.host().send(inviting)
    expect flo.send(friends.accepting()) fails e and e.message.starts_with("This pond is full")

    friends.host().send(Server.hosting.set_frog(friends.pond_id, false))
    friends.admit(flo)
    expect friends.host().send(inviting) fails e and e.message == "There's no room for the frog."
  })
}

test "the frog can't be sent away in the middle of a round" {
  play(() => {
    friends = ann_and_frog()
    expect friends.host().send(Server.hosting.set_frog(friends.pond_id, false)) fails e
      and e.message == "The frog is playing this round. You can send it away afterward."
  })
}

test "a frog that's invited during a match watches it, and can be sent away at any time" {
  play(() => {
    friends = gather_for_match(["Ann", "Bo"])
    (ann, id) = (friends.host(), friends.pond_id)
    _ = friends.start()
    friends.finish()
    ann.send(Server.hosting.set_frog(id, true))
    is_during_round = each(false, true)
    if is_during_round { _ = ann.send(going_on(friends, 1)) }

    sending_away = Server.hosting.set_frog(id, false)
    expect friends.named("Bo").send(sending_away) fails e and e.kind is :forbidden
    before = (friends.round(), ann.send(Server.matches.of_round(id, 1)))
    ann.send(sending_away)
    expect friends.pond().people.map(person => person.name) == ["Ann", "Bo"]
    expect (friends.round(), ann.send(Server.matches.of_round(id, 1))) == before

    if not is_during_round { _ = ann.send(going_on(friends, 1)) }
    expect friends.order().sorted() == ["Ann", "Bo"]
    friends.finish()
    expect friends.pond().match_in_play is none
  })
}

test "a frog that began a match stays until it ends" {
  play(() => {
    friends = gather_for_match(["Ann"])
    (ann, sending_away) = (friends.host(), Server.hosting.set_frog(friends.pond_id, false))
    ann.send(Server.hosting.set_frog(friends.pond_id, true))
    _ = friends.start()
    expect ann.send(sending_away) fails e and e.kind is :invalid
    play_out_with_frog(friends)
    expect ann.send(sending_away) fails e and e.kind is :invalid
    _ = ann.send(going_on(friends, 1))
    expect ann.send(sending_away) fails e and e.kind is :invalid
    play_out_with_frog(friends)
    ann.send(sending_away)
  })
}
