// The screen on which a round's lilies open.
import test_tabs { BrowserTab, css }
import server/scenarios { becomes_true, wait }
import ../share/lilies { Lily }
import ./helpers/dice { load_dice }
import ./helpers/friends { gather, playing, sample_folds, sample_spots }
import ./helpers/screens { drawn_at }
import ./main { play }

with scenarios, test_tabs

fn commentary(tab: BrowserTab) -> Text { tab.texts(css(".banner p"))[0] }

test "the last fold starts the opening for everyone, which runs from newest to oldest" {
  play(() => {
    friends = playing(["ann", "bo"])
    for (lily, instruction) in sample_folds[..17] { friends.fold(lily, instruction) }
    [last, other] = friends.order() else never
    tab = friends.round_tab(other)
    friends.fold(sample_folds[17].0, sample_folds[17].1)
    expect becomes_true(2s, () => tab.is_visible("Every petal is folded"))
    expect tab.count(css(".spot")) == 2

    wait(3.2s)
    expect commentary(tab) == "{last}'s petal: Skip the next petal. The next petal will do nothing."
    wait(1.5s)
    expect commentary(tab) == "Your petal: “Skip the next petal” is skipped."
    wait(1.5s)
    expect commentary(tab) == "{last}'s petal: Glide forward two. It reaches D3."
    expect tab.texts(css(".lily-pink .word")) == ["Skip", "Skip", "Glide", "?", "?", "?"]
    expect tab.texts(css(".lily-pink .caption")) == [last, "You", last, "You", last, "You"]
    expect tab.texts(css(".landing small")) == ["D3", "F2", "E6"]

    tab.click("Pause")
    wait(10s)
    expect tab.value("Petals opened") == "3"
    tab.click("Play")
    wait(30s)
    expect tab.is_visible("Replay") and tab.texts(css(".landing small")) == ["E2", "F4", "B6"]
  })
}

test "the commentary names the lily that's opening, and whose petal did what" {
  play(() => {
    friends = gather(["Ann", "Bo"])
    load_dice(sample_spots)
    _ = friends.start()
    for i in 0..18 {
      friends.fold(Lily.all[i % 3], if i == 0 { :skip } else { :left })
    }

    tab = friends.round_tab("Ann")
    for (opened, heading, line) in [
      ("1", "The pink lily opens", "Bo's petal: Turn left. It faces north."),
      ("6", "The pink lily opens", "Your petal: Skip the next petal. There's none left to skip."),
      ("7", "The gold lily opens", "Your petal: Turn left. It faces east."),
    ] {
      tab.type("Petals opened", opened)
      expect tab.texts(css(".banner h2")) == [heading] and commentary(tab) == line
    }
  })
}

test "the pond shows where each lily went, and which petals were skipped" {
  play(() => {
    friends = playing(["ann", "bo"])
    friends.finish()
    tab = friends.round_tab("ann")
    tab.type("Petals opened", "8")
    expect commentary(tab).ends_with("Drift back. The bank is in the way.")

    tab.click("To the end")
    expect drawn_at(tab, :pink) == "translate(450px, 150px)"
    expect drawn_at(tab, :gold) == "translate(550px, 350px)"
    expect drawn_at(tab, :white) == "translate(150px, 550px)"
    expect tab.attribute(css(".trail.lily-pink"), "points")
      == "150,250 150,250 150,250 350,250 450,250 450,250 450,150"
    expect tab.texts(css(".skipped .word")) == ["Skip", "Around"]
  })
}

test "each player is told how far they were, and who won" {
  play(() => {
    friends = playing(["ann", "bo", "cy", "di"])
    var verdicts = Set<Text>()

    // The spots differ from round to round, which gives wins, losses and ties.
    for round in 1..=8 {
      if round > 1 { _ = friends.start() }
      friends.finish()
      tab = friends.round_tab("ann")
      tab.click("To the end")
      nearest = friends.names.map(name => friends.steps_from_sample(name)).min()
      winners = friends.names.filter(name => friends.steps_from_sample(name) == nearest)
      labels = winners.map(name => if name == "ann" { "You" } else { copy name })
      expect tab.texts(css(".placings .winner strong")).sorted() == labels.sorted()

      expected = match labels {
        ["You"] => "You win!"
        [one] => "{one} wins"
        else => "{labels[..labels.size - 1].join(", ")} and {labels[labels.size - 1]} share the win"
      }

      expect tab.texts(css(".banner h2")) == [expected]
      expect tab.texts(css(".laurel + .spot-label")).sorted() == labels.sorted()
      expect commentary(tab) == match nearest else never {
        0 => "A lily landed right on the spot."
        1 => "The nearest lily landed 1 step away."
        more => "The nearest lily landed {more} steps away."
      }

      steps = friends.steps_from_sample("bo")
      ending = if steps == 0 { "Bullseye" } else { "{steps.with_noun("step", "steps")} away" }
      expect tab.texts(css(".placings div"))
        .any(text => text.starts_with("bo") and text.ends_with(", {ending}"))
      verdicts.add(expected)
      tab.close()
    }

    expect verdicts.size >= 3
  })
}

test "the placings call a lily that lands on a spot a bullseye" {
  play(() => {
    friends = gather(["ann", "bo", "cy"])
    load_dice(sample_spots)
    _ = friends.start()
    friends.finish()
    tab = friends.round_tab("ann")
    tab.click("To the end")
    expect tab.texts(css(".placings small"))
      == ["B6, Bullseye", "D1, 2 steps away", "A1, 5 steps away"]
  })
}

test "a long name is cut short on its spot, and is whole in the placings" {
  play(() => {
    friends = playing(["Ann", "Bartholomew", "Benedict"])
    friends.finish()
    tab = friends.round_tab("Ann")
    tab.click("To the end")

    // The marks around the shortened name are its isolation, and aren't drawn.
    expect tab.texts(css(".spot-label")).sorted() == ["Benedict", "You", "\u{2068}Barthol…\u{2069}"]
    expect tab.texts(css(".placings strong")).sorted() == ["Bartholomew", "Benedict", "You"]
  })
}

test "the host plays again, and a friend who is still watching is offered the new round" {
  play(() => {
    friends = playing(["ann", "bo"])
    friends.finish()
    (host, guest) = (friends.round_tab("ann"), friends.round_tab("bo"))
    for tab in [host, guest] { tab.click("To the end") }
    expect not guest.is_visible("Play again")
    host.click("Play again")
    expect host.address() == "{friends.address()}/rounds/2"
    expect becomes_true(2s, () => guest.is_visible("Go to round 2"))
  })
}
