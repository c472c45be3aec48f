// What someone without an account sees.
import test_tabs { css, open_tab }
import server/scenarios
import ./main { play }

with scenarios, test_tabs

test "a visitor reads the rules, and lands the practice lily by folding backward" {
  play(() => {
    tab = open_tab("/")
    tab.click("How to play")
    expect tab.is_visible("It would land on C5, 3 steps away.")
    for title in ["Drift forward", "Turn right", "Glide forward two"] { tab.click(title) }
    expect tab.is_visible("It would land on D3, 2 steps away.")

    tab.click("Start over")
    for title in ["Glide forward two", "Turn right", "Drift forward"] { tab.click(title) }
    expect tab.is_visible("That lands right on your spot!")
    expect tab.texts(css(".word")) == ["Drift", "Right", "Glide"]

    for _ in 0..3 { tab.click("Skip the next petal") }
    expect tab.texts(css(".skipped .word")) == ["Skip", "Drift"] and tab.is_disabled("Turn left")
  })
}

test "how to play explains matches" {
  play(() => {
    tab = open_tab("/how-to-play")
    expect tab.is_visible("Playing a match")
    expect tab.has_text(css(".matches"), "one round for each player")
    expect tab.has_text(css(".matches"), "the lowest total wins")
    expect tab.has_text(
      css(".matches"),
      "first turn in every round after the first lasts ten minutes",
    )
  })
}

test "a visitor with a pond's link is told why to sign in, and can read the rules first" {
  play(() => {
    expect open_tab("/").count(css(".alert")) == 0
    tab = open_tab("/join/abc")
    expect tab.has_text(css(".alert"), "You've been invited to a pond.")

    tab.click("How to play")
    tab.click("Back to the game")
    expect tab.address() == "/join/abc"
  })
}
