// Scenes that look for a secret in everything that the server sends. Those that use `two_worlds`
// are played twice, changing only the secret, and fail if any route sends an outsider anything
// different.
import calls { Edit, Seen }
import server/scenarios { Reply, anonymous, as_user, checkpoint, move_clock }
import server/two_worlds
import ../share/grid
import ../share/lilies { Lily }
import ../share/round_view { Turn }
import ./account { joined, mailed_code }
import ./helpers/dice { load_dice }
import ./helpers/friends { Friends, gather, playing, sample_folds }
import ./main { play }
import ./ponds
import ./reset
import ./rounds
import ./turns

with scenarios

test "only its author can tell what's on a covered petal" {
  set_time_limit(5m)
  two_worlds.run(play, worlds => {
    (friends, stranger) = (playing(["ann", "bo", "cy"]), joined("mal"))
    [author, second, third] = friends.order().map(name => friends.named(name)) else never
    (left, skip) = (friends.folding(:pink, :left), friends.folding(:pink, :skip))
    covering = Server.turns.fold(Seen.of(Turn { ..friends.round().turn, number: 2 }), :pink, :drift)
    _ = worlds.secretly_either(
      owner: author,
      outsiders: [copy second, copy third, copy stranger],
      () => {
        author.send(left)
        second.post_call(covering)
      },
      () => {
        author.send(skip)
        second.post_call(covering)
      },
    )

    (floating, passing) = (friends.floating(), friends.passing())
    for outsider in [second, third, stranger] {
      _ = outsider.post_call(floating)
      _ = outsider.post_call(passing)
    }
  })
}

fn start_with_second_spot(friends: Friends, spot: Text) -> Reply {
  load_dice(["A1", spot, "D1"])
  friends.host().post_call(Server.rounds.start(friends.pond_id))
}

test "only its player can tell where a spot is, even after the round is called off" {
  set_time_limit(5m)
  is_called_off = each(false, true)
  two_worlds.run(play, worlds => {
    (friends, watcher, stranger) = (gather(["ann", "bo", "cy"]), joined("di"), joined("mal"))
    [ann, bo, cy] = copy friends.people else never
    outsiders = [copy ann, copy cy, copy watcher, copy stranger]
    _ = worlds.secretly_either(
      owner: bo,
      outsiders: outsiders,
      () => start_with_second_spot(friends, "C1"),
      () => start_with_second_spot(friends, "G7"),
    )

    _ = friends.round(seen_by: "bo")
    friends.admit(watcher)
    for lily in Lily.all { friends.fold(lily, :glide) }
    move_clock(3m)
    passing = friends.passing()
    for outsider in outsiders {
      _ = outsider.post_call(friends.floating())
      _ = outsider.post_call(passing)
    }

    if is_called_off {
      for name in ["bo", "cy"] { friends.leave(name) }
    }
  })
}

// Makes an account for Di, with an address at this mailbox.
fn join_at(mailbox: Str) -> Reply {
  (since, address) = (checkpoint(), "{mailbox}@example.com")
  _ = anonymous().post_call(Server.account.join("di", address, "di's password", none))
  code = mailed_code(mailbox, since)
  anonymous().post_call(Server.account.join("di", address, "di's password", code))
}

test "nobody can tell another person's email address, even at the same pond" {
  set_time_limit(5m)

  // An outsider would repeat these with Di's password or the code from her mail, which rightly
  // tell.
  with_her_credentials: [Str] = ["POST /_calls/account/join", "POST /_calls/account/sign_in"]
  two_worlds.run(play, worlds => {
    since = checkpoint()
    (others, stranger) = (gather(["ann", "bo"]), joined("mal"))
    wrong_code = mailed_code("mal", since)

    // The secret needs an owner from the start, so that's someone who knows Di's password.
    confidant = joined("cy")
    login = worlds.secretly_either(
      owner: confidant,
      outsiders: others.people + [copy stranger],
      () => join_at("heron"),
      () => join_at("otter"),
    )

    di = as_user("di").with_login(login)
    _ = confidant.post_call(Server.account.sign_in("heron@example.com", "di's password"))
    others.admit(di)
    friends = Friends { ..others, names: others.names + ["di"], people: others.people + [di] }
    _ = friends.start()
    friends.finish()
    _ = friends.start()

    for outsider in others.people + [copy stranger] { _ = outsider.post_call(friends.floating()) }

    // A link that was mailed to someone else tells nothing either. It signs that person out.
    _ = joined("eve")
    before_link = checkpoint()
    stranger.send(Server.reset.send_link("eve@example.com"))
    stranger.send(Server.reset.set_password(mailed_code("eve", before_link), "another-password"))

    // Nor can they confirm a guess at it.
    for guess in [
      Server.account.sign_in("heron@example.com", "a-password"),
      Server.account.join("di", "heron@example.com", "a-password", none),
      Server.account.join("di", "heron@example.com", "a-password", wrong_code),
      Server.reset.send_link("heron@example.com"),
    ] {
      _ = stranger.post_call(guess)
    }
  }, except: with_her_credentials)
}

// Someone who shares a player's network can see how long each reply is, even over https. If replies
// were compressed, one would be shorter when a rival's name repeated a part of the secret in it.
test "a rival can't test guesses at a spot by their name and the length of its player's replies" {
  play(() => {
    friends = playing(["ann", "bo", "cy"])
    for (lily, instruction) in sample_folds[..12] { friends.fold(lily, instruction) }
    ann = friends.host().with_header("accept-encoding", "gzip, br, zstd")
    var name: account.UserName = "bo", lengths = Set<(Int, Int)>()
    for square in grid.squares() {
      guess = ":{square.column},\"row\":{square.row}}}"
      name = friends.named("bo").send(Server.account.rename(Edit.of(name, guess)))
      lengths.add(
        (
          ann.post_call(Server.rounds.one(friends.pond_id, 1)).bytes().size,
          ann.post_call(Server.ponds.mine()).bytes().size,
        )
      )
    }

    expect lengths.size == 1
  })
}
