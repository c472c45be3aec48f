import tasks
import server/scenarios { power_loss, start }
import ./account { joined }
import ./helpers/friends { Friends, playing }
import ./main { play }

with scenarios

// What someone can read on a lily, from the inside out.
fn readable(friends: Friends, name: Str, lily: Lily) -> List<Instruction?> {
  friends.round(seen_by: name).lily(lily).petals.map(petal => petal.instruction)
}

test "a covered petal is shown only to its author, and the outermost to everyone" {
  play(() => {
    friends = playing(["ann", "bo", "cy"])
    [first, second, third] = friends.order() else never
    friends.fold(:pink, :left)
    expect readable(friends, third, :pink) == [some(:left)]
    friends.fold(:pink, :drift)
    friends.fold(:gold, :skip)

    expect readable(friends, first, :pink) == [some(:left), some(:drift)]
    expect readable(friends, second, :pink) == [none, some(:drift)]
    expect readable(friends, third, :pink) == [none, some(:drift)]
    expect readable(friends, first, :gold) == [some(:skip)]
    expect friends.round().lily(:pink).petals.map(petal => petal.author) == [first, second]
  })
}

test "turns go round in order, and nobody folds on another's" {
  play(() => {
    friends = playing(["ann", "bo", "cy"])
    [first, second, third] = friends.order() else never
    expect friends.named(second).send(friends.folding(:pink, :left)) fails e
      and e.message == "It isn't your turn."

    friends.fold(:pink, :left)
    expect friends.order() == [second, third, first]
    expect friends.named(first).send(friends.folding(:pink, :left)) fails e and e.kind is :forbidden
  })
}

test "neither a stranger nor a watcher can fold" {
  play(() => {
    (friends, late) = (playing(["ann", "bo"]), joined("cy"))
    expect late.send(friends.folding(:pink, :left)) fails e and e.kind is :not_found
    friends.admit(late)
    expect late.send(friends.folding(:pink, :left)) fails e and e.kind is :forbidden
  })
}

test "a fold that was chosen on an earlier turn is refused" {
  play(() => {
    friends = playing(["ann", "bo"])
    chosen_long_ago = friends.folding(:gold, :back)
    friends.fold(:pink, :left)
    friends.fold(:pink, :right)
    expect friends.next_player().send(chosen_long_ago) fails e
      and e.message.starts_with("Play has moved on")
  })
}

test "a lily takes six petals, and no more" {
  play(() => {
    friends = playing(["ann", "bo"])
    for _ in 0..6 { friends.fold(:gold, :left) }
    expect friends.next_player().send(friends.folding(:gold, :left)) fails e
      and e.message == "The gold lily already has all six petals."
  })
}

test "the eighteenth petal opens every secret, and ends the round" {
  play(() => {
    friends = playing(["ann", "bo", "cy"])
    for _ in 0..6 { friends.fold(:pink, :left) }
    for _ in 0..6 { friends.fold(:gold, :right) }
    for _ in 0..5 { friends.fold(:white, :back) }
    expect friends.round().stage is :folding
    expect readable(friends, "bo", :pink).has(none)
    expect friends.round().players.count(player => player.spot is none) == 2

    friends.fold(:white, :skip)
    expect friends.round().stage is :opened
    expect readable(friends, "bo", :pink) == List.filled(6, some(Instruction.left))
    expect friends.round().players.all(player => player.spot is not none)
    expect friends.next_player().send(friends.folding(:pink, :left)) fails e
      and e.message == "This round is over."

    // The next round's secrets are its own.
    expect friends.start() == 2
    expect friends.round().players.count(player => player.spot is none) == 2
  })
}

test "a player who folds on three devices at once folds one petal" {
  play(() => {
    friends = playing(["ann", "bo"])
    player = friends.next_player()
    folds = Lily.all.map(lily => friends.folding(lily, :drift))
    simulate(only: [], () => {
      replies = tasks.map_index(3, i => player.post_call(folds[i]))
      expect replies.count(reply => reply.status() == 200) == 1
      expect friends.round().lilies.sum(lily => lily.petals.size) == 1
    })
  })
}

test "a petal is folded once, even if the server crashes or its disk fails" {
  play(() => {
    friends = playing(["ann", "bo"])
    same_call = friends.next_player().with_header("idempotency-key", "first-fold")
    folding = friends.folding(:pink, :glide)
    _ = simulate(() => same_call.post_call(folding))
    same_call.send(folding)
    expect readable(friends, "ann", :pink) == [some(:glide)]
  })
}

test "a round is just as it was after a power failure" {
  play(() => {
    friends = playing(["ann", "bo"])
    for instruction in Instruction.all[..3] { friends.fold(:white, instruction) }
    before = friends.round()
    power_loss()
    start([])
    expect friends.round() == before
  })
}
