// Who wins a match, and what the scores make of it.
import server/scenarios { TestClient }
import ./account { joined }
import ./helpers/dice { load_dice }
import ./helpers/friends { Friends }
import ./helpers/rivals { gather_for_match, going_on, play_match, play_out, spots_at }
import ./hosting
import ./main { play }
import ./matches
import ./ponds
import ./rounds
import ./scores

with scenarios

// Each row of the first match's scorecard, and then its winners.
fn outcome(friends: Friends, viewer: TestClient? = none) -> (Text, Text) {
  card = (viewer else friends.host()).send(Server.matches.of_round(friends.pond_id, 1)) else never
  rows = card.ranked().map(it => if it.is_out { "{it.name} out" } else { "{it.name} {it.total()}" })
  (rows.join(", "), card.winners().map(it => it.name).join(", "))
}

// Someone's wins, bullseyes, rounds played and matches won.
fn standing(friends: Friends, name: Str) -> (Int, Int, Int, Int) {
  all = friends.host().send(Server.scores.of_pond(friends.pond_id)).standings
  it = all.first_where(row => row.name == name) else never
  (it.wins, it.bullseyes, it.played, it.matches_won)
}

test "the lowest total wins, even against someone who won more rounds" {
  play(() => {
    friends = gather_for_match(["Ann", "Bo", "Cy"])
    play_match(friends, [[1, 2, 4], [0, 1, 3], [5, 1, 1]])
    expect outcome(friends) == ("Bo 4, Ann 6, Cy 8", "Bo")
    expect friends.names.map(name => standing(friends, name))
      == [(2, 1, 3, 0), (1, 0, 3, 1), (1, 0, 3, 0)]
  })
}

test "between equal totals, whoever won more rounds wins" {
  play(() => {
    friends = gather_for_match(each(["Ann", "Bo", "Cy"], ["Bo", "Ann", "Cy"]))
    play_match(
      friends,
      if friends.names[0] == "Ann" {
        [[1, 2, 3], [1, 2, 3], [4, 2, 3]]
      } else {
        [[2, 1, 3], [2, 1, 3], [2, 4, 3]]
      },
    )

    expect outcome(friends) == ("Ann 6, Bo 6, Cy 9", "Ann")
  })
}

test "a shared round counts in full between equal totals" {
  play(() => {
    friends = gather_for_match(["Ann", "Bo", "Cy"])
    play_match(friends, [[0, 4, 5], [2, 1, 1], [4, 1, 1]])
    expect outcome(friends) == ("Bo 6, Ann 6, Cy 7", "Bo")
  })
}

test "those who are still level share the match" {
  play(() => {
    friends = gather_for_match(["Ann", "Bo"])
    play_match(friends, [[1, 3], [3, 1]])
    expect outcome(friends) == ("Ann 4, Bo 4", "Ann, Bo")
    expect standing(friends, each("Ann", "Bo")) == (1, 0, 2, 1)
  })
}

test "someone who is out comes last, and keeps the rounds that they played" {
  play(() => {
    friends = gather_for_match(["Ann", "Bo", "Cy", "Di"])
    play_match(friends, [[1, 0, 2, 3]])
    friends.leave("Bo")
    for late in [friends.named("Bo"), joined("Ed")] { friends.admit(late) }

    for after in 1..=3 {
      expect outcome(friends).1 == "" and standing(friends, "Ann").3 == 0
      load_dice(spots_at([1, 2, 3]))
      _ = friends.host().send(going_on(friends, after))
      play_out(friends)
    }

    expect outcome(friends) == ("Ann 7, Cy 8, Di 9, Bo out", "Ann")
    expect standing(friends, "Bo") == (1, 1, 1, 0)
  })
}

type Leaving = between_rounds | during_the_second | after_the_end

test "the last player left wins by default, but leaving a match that's over changes nothing" {
  play(() => {
    (friends, when) = (gather_for_match(["Ann", "Bo"]), each(Leaving.all))
    play_match(friends, if when is :after_the_end { [[5, 0], [2, 2]] } else { [[5, 0]] })
    if when is :during_the_second { _ = friends.host().send(going_on(friends, 1)) }
    friends.leave("Bo")

    expect (outcome(friends), standing(friends, "Ann"), friends.round().stage) == match when {
      :between_rounds => (("Ann 5, Bo out", "Ann"), (0, 0, 1, 1), :opened)
      :during_the_second => (("Ann 5, Bo out", "Ann"), (1, 0, 2, 1), :called_off)
      :after_the_end => (("Bo 2, Ann 7", "Bo"), (1, 0, 2, 0), :opened)
    }

    // Nor does it matter who comes back, what's played next, or that its winner goes.
    result = outcome(friends)
    friends.rejoin("Bo")
    _ = friends.start()
    friends.leave("Ann")
    expect outcome(friends, viewer: friends.named("Bo")) == result
  })
}

test "the frog can win a match by default, and the new host can then start another" {
  play(() => {
    (friends, di) = (gather_for_match(["Ann"]), joined("Di"))
    id = friends.pond_id
    friends.host().send(Server.hosting.set_frog(id, true))
    _ = friends.start()
    friends.admit(di)
    rivals.play_out_with_frog(friends)
    friends.leave("Ann")

    expect outcome(friends, viewer: di).1 == "Frog" and di.send(Server.ponds.one(id)).is_host
    is_match = each(true, false)
    if not is_match { di.send(Server.hosting.set_format(id, :single_round)) }
    expect di.send(Server.rounds.start(id)) == 2
    expect di.send(Server.rounds.one(id, 2)).players.map(it => it.name).sorted() == ["Di", "Frog"]
    expect di.send(Server.matches.of_round(id, 2))?.number == if is_match { 2 } else { none }
    expect friends.host().send(Server.matches.of_round(id, 1)) fails e and e.kind is :not_found
  })
}
