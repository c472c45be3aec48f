// The names that people go by.
import calls { ExportCall }
import test_tabs { css, open_tab }
import server/scenarios { Reply, TestClient, anonymous, checkpoint }
import server/two_worlds
import ../share/lilies { Lily }
import ./account { joined, mailed_code }
import ./helpers/dice { load_dice }
import ./helpers/friends { Friends, gather, playing, rename, renaming, sample_spots }
import ./helpers/rivals { gather_for_match, play_match }
import ./helpers/screens { rows }
import ./main { play }
import ./matches
import ./ponds
import ./scores

with scenarios

test "someone who has gone keeps their name at that pond, until they rejoin" with test_tabs {
  play(() => {
    friends = gather(["Ann", "Bo"])
    bo = friends.named("Bo")
    elsewhere = bo.send(Server.ponds.create("Duck Pond"))
    load_dice(sample_spots)
    _ = friends.start()
    friends.finish()
    if each(true, false) { friends.remove("Bo") } else { friends.leave("Bo") }

    rename(bo, "Ann cheats")
    expect_winner_is_called(friends, "Bo")
    expect bo.send(Server.ponds.one(elsewhere)).people.map(it => it.name) == ["Ann cheats"]

    rename(bo, "Bob")
    expect_winner_is_called(friends, "Bo")
    friends.rejoin("Bo")
    expect_winner_is_called(friends, "Bob")
    expect friends.pond().people.map(it => it.name) == ["Ann", "Bob"]

    // If he goes again, he keeps the name that he has then.
    rename(bo, "Rob")
    friends.leave("Bo")
    rename(bo, "Ann cheats")
    expect_winner_is_called(friends, "Rob")
  })
}

test "a scorecard keeps the name of someone who has gone" {
  play(() => {
    friends = gather_for_match(["Ann", "Bo"])
    play_match(friends, [[5, 0], [2, 2]])
    friends.leave("Bo")
    rename(friends.named("Bo"), "Ann cheats")
    [card] = friends.host().send(Server.scores.of_pond(friends.pond_id)).matches else never
    expect card.winners().map(it => it.name) == ["Bo"]
    expect friends.host().send(Server.matches.of_round(friends.pond_id, 2)) == card
  })
}

// Reads Ann's scores and her replay of the first round, which the second player won.
fn expect_winner_is_called(friends: Friends, name: Text) {
  tab = friends.scores_tab("Ann")
  expect rows(tab, "standings") == ["{name} | 1 | 1 | 1 | 0", "Ann | 0 | 0 | 1 | 0"]
  expect rows(tab, "past-rounds") == ["Round 1 | {name} | Bullseye | 5 steps"]
  tab.click(css(".past-rounds a"))
  tab.click("To the end")
  expect tab.is_visible("{name} wins") and tab.texts(css(".placings strong")) == [name, "You"]
  expect tab.texts(css(".lily-pink .caption")) == [name, "You", name, "You", name, "You"]
  tab.close()
}

// This plays a scene twice, changing only the new names. It fails if any route sends those who
// stayed anything different.
test "nobody at a pond can tell what those who have gone now call themselves" {
  set_time_limit(5m)
  two_worlds.run(play, worlds => {
    friends = playing(["ann", "bo", "cy", "di"])
    [ann, bo, cy, di] = copy friends.people else never

    // Bo is removed after one round, and Cy leaves partway through the next.
    friends.finish()
    friends.remove("bo")
    _ = friends.start()
    for lily in Lily.all { friends.fold(lily, :drift) }
    friends.leave("cy")

    _ = worlds.secretly_either(
      owner: bo,
      outsiders: [copy ann, copy di],
      () => rename_both(bo, cy, "Heron"),
      () => rename_both(bo, cy, "Otter"),
    )

    for outsider in [ann, di] { _ = outsider.post_call(friends.floating()) }
  })
}

fn rename_both(first: TestClient, second: TestClient, name: account.UserName) -> Reply {
  rename(second, name)
  first.post_call(renaming(first, name))
}

// ## The game's own names

const refusal = "The game uses that name. Choose another."

fn joining(name: account.UserName, code: Text?) -> ExportCall<()> {
  Server.account.join(name, "new@example.com", "a-password", code)
}

// Tries a name on each of joining's two calls, and on renaming.
fn expect_answer(name: account.UserName, is_refused: Bool) {
  play(() => {
    (ann, since) = (joined("ann"), checkpoint())
    asking = anonymous().post_call(joining(name, none))
    if is_refused { anonymous().send(joining("Newt", none)) }
    confirming = anonymous().post_call(joining(name, mailed_code("new", since)))
    for reply in [asking, confirming, ann.post_call(renaming(ann, name))] {
      expect if is_refused { reply.text_at("message") == refusal } else { reply.status() == 200 }
    }

    expect ann.send(Server.account.my_name()) == if is_refused { "ann" } else { name }
  })
}

test "nobody joins as You or Frog, or takes either name" {
  expect_answer(each("You", " you ", "FROG", "\u{a0}fRoG\u{3000}", "YOU\t"), true)
}

test "a longer name, a lookalike, an invisible character and a friend's name are allowed" {
  expect_answer(
    each(
      "Young",
      "Froggy",
      "Y ou",
      "Fr\u{43e}g",
      "\u{ff39}ou",
      "You\u{200b}",
      "\u{feff}You",
      "ann",
    ),
    false,
  )
}

test "each form says that the game uses the name" with test_tabs {
  play(() => {
    visitor = open_tab("/")
    visitor.click("Create an account")
    visitor.type("Email", "new@example.com")
    visitor.type("Name", "You")
    visitor.type("Password", "a-password")
    visitor.click("Join")
    expect visitor.is_visible(refusal) and not visitor.is_visible("Code")

    tab = joined("ann").open_tab("/account")
    tab.type("The name that friends see", "FROG")
    tab.click("Save name")
    expect tab.is_visible(refusal)
  })
}
