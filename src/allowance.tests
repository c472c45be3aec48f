// Ponds and rounds are kept for good, so there's a limit to how many one person adds.
import tasks
import server/scenarios { kill, move_clock, start }
import ./helpers/friends { Friends, gather }
import ./helpers/rivals { gather_for_match, going_on }
import ./invitations
import ./main { play }
import ./ponds
import ./rounds

with scenarios

const refusal =
  "You've made 1,000 ponds and rounds in a day, which is the most. Try again tomorrow."

test "one person adds a thousand ponds and rounds in a day, and no more, even if they close them" {
  set_time_limit(3m)
  play(() => {
    friends = gather(["mal", "bo"])
    (mal, bo, id) = (friends.host(), friends.named("bo"), friends.pond_id)
    for _ in 0..10 {
      _ = friends.start()
      friends.leave("bo")
      friends.rejoin("bo")
      mal.send(Server.invitations.leave(mal.send(Server.ponds.create("Puddle"))))
    }

    for _ in 21..999 { _ = mal.send(Server.ponds.create("Puddle")) }
    replies = tasks.map_index(3, _ => mal.post_call(Server.ponds.create("Puddle")))
    expect replies.count(reply => reply.status() == 200) == 1

    kill()
    start([])
    move_clock(23h)
    expect mal.send(Server.ponds.create("Puddle")) fails e and e.message == refusal
    expect mal.send(Server.rounds.start(id)) fails e and e.message == refusal

    // That holds nobody else back, and doesn't stop a game.
    other = bo.send(Server.ponds.create("Duck Pond"))
    friends_of_bo = Friends { pond_id: other, names: ["bo", "mal"], people: [bo, mal] }
    friends_of_bo.admit(mal)
    expect friends_of_bo.start() == 1
    friends_of_bo.finish()

    move_clock(1h)
    expect friends.start() == 11
  })
}

test "all of a match's rounds count as it starts, and none counts later" {
  set_time_limit(3m)
  play(() => {
    friends = gather_for_match(["Ann", "Bo", "Cy"])
    (ann, bo) = (friends.host(), friends.named("Bo"))
    for _ in 1..998 { _ = ann.send(Server.ponds.create("Puddle")) }
    for _ in 0..1000 { _ = bo.send(Server.ponds.create("Puddle")) }
    expect ann.send(Server.rounds.start(friends.pond_id)) fails e
      and e.message.starts_with("This match's 3 rounds would take you past 1,000")

    friends.leave("Cy")
    expect friends.start() == 1
    for person in [ann, bo] {
      expect person.send(Server.ponds.create("Puddle")) fails e and e.message == refusal
    }

    friends.finish()
    expect friends.named(each("Ann", "Bo")).send(going_on(friends, 1)) == 2
    expect friends.pond().is_playing
  })
}
