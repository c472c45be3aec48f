// What happens to a match when people come and go.
import tasks
import server/scenarios { kill, move_clock, start }
import ./account { joined }
import ./helpers/dice { load_dice }
import ./helpers/rivals { gather_for_match, going_on, play_out, play_out_with_frog, spots_at }
import ./hosting
import ./main { play }
import ./matches
import ./rounds

with scenarios

test "whoever leaves is dropped from the order, and watches with those who join" {
  play(() => {
    (friends, ed) = (gather_for_match(["Ann", "Bo", "Cy", "Di"]), joined("Ed"))
    load_dice(spots_at([1, 0, 2, 3]))
    _ = friends.start()
    play_out(friends)
    friends.leave("Bo")
    watchers = [friends.named("Bo"), ed]
    for watcher in watchers { friends.admit(watcher) }

    for (after, order) in [(1, "Cy Di Ann"), (2, "Di Ann Cy"), (3, "Ann Cy Di")] {
      for watcher in watchers {
        expect watcher.send(going_on(friends, after)) fails e and e.kind is :forbidden
        expect watcher.send(Server.rounds.start(friends.pond_id)) fails e and e.kind is :forbidden
      }

      _ = friends.named("Di").send(going_on(friends, after))
      expect friends.order().join(" ") == order
      play_out(friends)
    }

    expect friends.start() == 5 and friends.order().sorted() == ["Ann", "Bo", "Cy", "Di", "Ed"]
  })
}

test "if the first player leaves, the second still goes first in the next round" {
  play(() => {
    friends = gather_for_match(["Ann", "Bo", "Cy"])
    load_dice(spots_at([1, 2, 3]), order: [1, 0, 2])
    _ = friends.start()
    is_during_round = each(false, true)
    if is_during_round { friends.leave("Bo") }
    play_out(friends)
    if not is_during_round { friends.leave("Bo") }
    _ = friends.host().send(going_on(friends, 1))
    expect friends.order() == ["Ann", "Cy"]
  })
}

test "the host only removes a match's player whose time has run out, and a watcher at any time" {
  play(() => {
    friends = gather_for_match(["Ann", "Bo", "Cy"])
    load_dice(spots_at([1, 2, 3]))
    _ = friends.start()
    play_out(friends)
    [remove_bo, remove_cy] = ["Bo", "Cy"].map(name => friends.removing(name)) else never
    refusal = "They're playing this match. You can remove them after it, or if their time runs out."

    move_clock(240h)
    expect friends.host().send(each(remove_bo, remove_cy)) fails e and e.message == refusal
    _ = friends.host().send(going_on(friends, 1))
    expect friends.host().send(remove_bo) fails e and e.message == refusal
    move_clock(10m)
    expect friends.host().send(remove_cy) fails e and e.message == refusal
    friends.host().send(remove_bo)

    friends.rejoin("Bo")
    play_out(friends)
    _ = friends.host().send(going_on(friends, 2))
    expect friends.order() == ["Cy", "Ann"]
    friends.host().send(remove_bo)
  })
}

test "a match outlasts a restart, and the host can't end it or send the frog away" {
  play(() => {
    friends = gather_for_match(["Ann", "Bo", "Cy"])
    (ann, id) = (friends.host(), friends.pond_id)
    ann.send(Server.hosting.set_frog(id, true))
    _ = friends.start()
    play_out_with_frog(friends)
    kill()
    start([])

    expect ann.send(friends.removing("Bo")) fails e
      and e.message.starts_with("They're playing this match.")
    expect ann.send(Server.hosting.set_frog(id, false)) fails e
      and e.message == "The frog is playing this match. You can send it away afterward."
    ann.send(Server.hosting.set_format(id, each(:single_round, :match)))
    expect ann.send(Server.rounds.start(id)) fails e
      and e.message == "A match is still being played."

    expect tasks.map_index(2, i => friends.people[i + 1].send(going_on(friends, 1))) == [2, 2]
    play_out_with_frog(friends)
    expect friends.named("Cy").send(going_on(friends, 1)) == 2
    expect friends.pond().latest_round == 2
  })
}

test "a frog that's invited during a match watches it, and can be sent away at any time" {
  play(() => {
    friends = gather_for_match(["Ann", "Bo"])
    (ann, id) = (friends.host(), friends.pond_id)
    _ = friends.start()
    friends.finish()
    ann.send(Server.hosting.set_frog(id, true))
    is_during_round = each(false, true)
    if is_during_round { _ = ann.send(going_on(friends, 1)) }

    sending_away = Server.hosting.set_frog(id, false)
    expect friends.named("Bo").send(sending_away) fails e and e.kind is :forbidden
    before = (friends.round(), ann.send(Server.matches.of_round(id, 1)))
    ann.send(sending_away)
    expect friends.pond().people.map(person => person.name) == ["Ann", "Bo"]
    expect (friends.round(), ann.send(Server.matches.of_round(id, 1))) == before

    if not is_during_round { _ = ann.send(going_on(friends, 1)) }
    expect friends.order().sorted() == ["Ann", "Bo"]
    friends.finish()
    expect friends.pond().match_in_play is none
  })
}

test "a frog that began a match stays until it ends" {
  play(() => {
    friends = gather_for_match(["Ann"])
    (ann, sending_away) = (friends.host(), Server.hosting.set_frog(friends.pond_id, false))
    ann.send(Server.hosting.set_frog(friends.pond_id, true))
    _ = friends.start()
    expect ann.send(sending_away) fails e and e.kind is :invalid
    play_out_with_frog(friends)
    expect ann.send(sending_away) fails e and e.kind is :invalid
    _ = ann.send(going_on(friends, 1))
    expect ann.send(sending_away) fails e and e.kind is :invalid
    play_out_with_frog(friends)
    ann.send(sending_away)
  })
}

test "if leaving races Next round in a match of two, the match ends either way" {
  play(() => {
    friends = gather_for_match(["Ann", "Bo"])
    _ = friends.start()
    friends.finish()
    simulate(only: [], () => {
      _ = tasks.map_index(2, i => {
        if i == 0 {
          friends.leave("Bo")
        } else {
          _ = friends.host().post_call(going_on(friends, 1))
        }
      })

      friends.rejoin("Bo")
      latest = friends.pond().latest_round
      expect friends.round().stage == if latest == 1 { :opened } else { :called_off }
      expect friends.host().send(going_on(friends, latest)) fails e
        and e.message == "This match is over."
      expect friends.start() == latest + 1
    })
  })
}
