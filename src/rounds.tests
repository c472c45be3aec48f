import tasks
import server/scenarios
import ../share/grid { Square }
import ./account { joined }
import ./helpers/friends { gather }
import ./hosting
import ./main { play }

with scenarios

test "each player is shown their own spot, and nobody else's" {
  play(() => {
    friends = gather(["ann", "bo", "cy"])
    expect friends.start() == 1
    for name in friends.names {
      players = copy friends.round(seen_by: name).players
      expect players.map(player => player.name).sorted() == friends.names
      expect players.filter(player => player.spot is not none).map(player => player.name) == [name]
    }
  })
}

test "only the host starts a round, and not alone" {
  play(() => {
    friends = gather(["ann", "bo"])
    (bo, starting) = (friends.named("bo"), Server.rounds.start(friends.pond_id))
    expect bo.send(starting) fails e and e.kind is :forbidden
    expect joined("mal").send(starting) fails e and e.kind is :not_found
    friends.leave("bo")
    expect friends.host().send(starting) fails e and e.message.starts_with("It takes two to play.")
  })
}

test "a host who presses Start on two devices starts one round" {
  play(() => {
    friends = gather(["ann", "bo"])
    simulate(only: [], () => {
      replies =
        tasks.map_index(2, _ => friends.host().post_call(Server.rounds.start(friends.pond_id)))
      expect replies.count(reply => reply.status() == 200) == 1
      expect replies.count(reply => reply.contains("Round 1 is still being played.")) == 1
    })
  })
}

test "a host who knows their spot can't move a lily toward it" {
  play(() => {
    friends = gather(["ann", "bo"])
    _ = friends.start()
    before = friends.round()
    middle = Square { column: 3, row: 3 }
    friends.host().send(Server.hosting.float_lily(friends.pond_id, :pink, middle))
    friends.host().send(Server.hosting.turn_lily(friends.pond_id, :gold))
    expect friends.round() == before
  })
}

test "someone who joins during a round watches it, and a stranger can't" {
  play(() => {
    (friends, late) = (gather(["ann", "bo"]), joined("cy"))
    looking = Server.rounds.one(friends.pond_id, friends.start())
    expect late.send(looking) fails e and e.kind is :not_found

    friends.admit(late)
    watched = late.send(looking)
    expect watched.you() is none and watched.players.all(player => player.spot is none)
    expect late.send(Server.rounds.one(friends.pond_id, each(-1, 0, 2))) fails e
      and e.message == "That round hasn't been played."
  })
}
