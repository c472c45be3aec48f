// Starting a match, and going from one of its rounds to the next.
import tasks
import server/scenarios { kill, move_clock, start }
import ../share/grid { Square }
import ../share/pace { Pace }
import ./account { joined }
import ./helpers/dice { load_dice }
import ./helpers/friends { Friends, gather }
import ./helpers/rivals { gather_for_match, going_on, play_out, play_out_with_frog, spots_at }
import ./hosting
import ./main { play }
import ./rounds

with scenarios

// The latest round's pace, and where its pink lily begins.
fn pace_and_pink(friends: Friends) -> (Pace, Text) {
  round = friends.round()
  (round.pace, round.lily(:pink).start.square.name())
}

test "the order moves round, and what the host changes waits until the match is over" {
  play(() => {
    friends = gather_for_match(["Ann", "Bo", "Cy"])
    load_dice(spots_at([1, 2, 3]), order: [1, 0, 2])
    expect friends.start() == 1 and friends.order() == ["Bo", "Ann", "Cy"]
    play_out(friends)

    middle = Square { column: 3, row: 3 }
    friends.host().send(Server.hosting.float_lily(friends.pond_id, :pink, middle))
    friends.host().send(Server.hosting.set_pace(friends.pond_id, :leisurely))
    for (after, order) in [(1, "Ann Cy Bo"), (2, "Cy Bo Ann")] {
      expect friends.named("Cy").send(going_on(friends, after)) == after + 1
      expect friends.order().join(" ") == order and pace_and_pink(friends) == (:brisk, "B3")
      play_out(friends)
    }

    expect friends.host().send(going_on(friends, 3)) fails e and e.message == "This match is over."
    expect friends.start() == 4 and pace_and_pink(friends) == (:leisurely, "D4")
  })
}

test "each round has fresh spots, and a full first turn however long the break was" {
  play(() => {
    friends = gather_for_match(["Ann", "Bo"])
    load_dice(spots_at([0, 5]))
    _ = friends.start()
    play_out(friends)
    expect friends.round().players.map(it => it.spot?.name()) == [some("C5"), some("A1")]

    move_clock(240h)
    load_dice(spots_at([6, 1]))
    _ = friends.host().send(going_on(friends, 1))
    expect friends.round().deadline > Clock.now() + 599s
    expect friends.names.map(name => friends.round(seen_by: name).you()?.spot?.name())
      == [some("A5"), some("G7")]
  })
}

test "a pond begins on single rounds, and only its host chooses a match" {
  play(() => {
    friends = gather(["Ann", "Bo"])
    expect friends.named("Bo").send(Server.hosting.set_format(friends.pond_id, :match)) fails e
      and e.kind is :forbidden
    _ = friends.start()
    friends.finish()
    expect friends.host().send(going_on(friends, each(0, 1, 2, Int.max_value()))) fails e
      and e.message == "That round isn't part of a match."
  })
}

test "nothing else starts until a match ends, and only its players go on with it" {
  play(() => {
    (friends, cy) = (gather_for_match(["Ann", "Bo"]), joined("Cy"))
    _ = friends.start()
    expect friends.host().send(going_on(friends, 1)) fails e
      and e.message == "Round 1 is still being played."
    friends.finish()

    friends.host().send(Server.hosting.set_format(friends.pond_id, each(:single_round, :match)))
    expect friends.host().send(Server.rounds.start(friends.pond_id)) fails e
      and e.message == "A match is still being played."
    expect cy.send(going_on(friends, 1)) fails e and e.kind is :not_found
    friends.admit(cy)
    expect cy.send(going_on(friends, 1)) fails e and e.kind is :forbidden

    _ = friends.named("Bo").send(going_on(friends, 1))
    expect friends.order().sorted() == ["Ann", "Bo"]
    friends.finish()
    _ = friends.start()
    expect friends.order().sorted() == ["Ann", "Bo", "Cy"]
  })
}

test "presses for the same round start it once, whether they race or come late" {
  play(() => {
    friends = gather_for_match(["Ann", "Bo", "Cy"])
    _ = friends.start()
    friends.finish()
    simulate(only: [], () => {
      expect tasks.map_index(3, i => friends.people[i].send(going_on(friends, 1))) == [2, 2, 2]
    })

    for latest in [2, 3] {
      friends.finish()
      expect friends.host().send(going_on(friends, 1)) == 2
      expect friends.pond().latest_round == latest
      if latest == 2 { _ = friends.host().send(going_on(friends, 2)) }
    }
  })
}

test "a match outlasts a restart, and the host can't end it or send the frog away" {
  play(() => {
    friends = gather_for_match(["Ann", "Bo", "Cy"])
    (ann, id) = (friends.host(), friends.pond_id)
    ann.send(Server.hosting.set_frog(id, true))
    _ = friends.start()
    play_out_with_frog(friends)
    kill()
    start([])

    expect ann.send(friends.removing("Bo")) fails e
      and e.message.starts_with("They're playing this match.")
    expect ann.send(Server.hosting.set_frog(id, false)) fails e
      and e.message == "The frog is playing this match. You can send it away afterward."
    ann.send(Server.hosting.set_format(id, each(:single_round, :match)))
    expect ann.send(Server.rounds.start(id)) fails e
      and e.message == "A match is still being played."

    expect tasks.map_index(2, i => friends.people[i + 1].send(going_on(friends, 1))) == [2, 2]
    play_out_with_frog(friends)
    expect friends.named("Cy").send(going_on(friends, 1)) == 2
    expect friends.pond().latest_round == 2
  })
}
