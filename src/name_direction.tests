// A name may have right-to-left letters, or marks that set the direction of what follows them.
import test_tabs { BrowserTab, css }
import server/scenarios { move_clock }
import ../share/isolation { isolated }
import ../share/lilies { Lily }
import ./account { joined }
import ./helpers/dice { load_dice }
import ./helpers/friends { Friends, gather }
import ./helpers/rivals { gather_for_match, play_match, spots_at }
import ./main { play }
import ./pond { PondName }

with scenarios, test_tabs

// A plain model of Unicode's bidirectional algorithm (UAX #9), for a line that runs from left to
// right. It gives the letters in the order that they're stored, or none if any of the line may be
// drawn out of that order, other than within an isolate.
fn reading(line: Str) -> Text? {
  var letters = "", depth = 0
  for c in line.chars {
    match c {
      '\u{2066}'..='\u{2068}' => depth += 1
      '\u{2069}' => depth = max(depth - 1, 0)

      // An embedding or an override lasts until its isolate ends.
      '\u{202a}'..='\u{202e}' => if depth == 0 { return none }

      // A paragraph's end closes every isolate early.
      '\n' | '\r' | '\u{1c}'..='\u{1e}' | '\u{85}' | '\u{2029}' => return none
      '\u{590}'..='\u{8ff}' | '\u{200f}' if depth == 0 => return none
      else => letters.push_char(c)
    }
  }

  if depth == 0 { letters } else { none }
}

fn read(tab: BrowserTab, selector: Str) -> List<Text?> {
  tab.texts(css(selector)).map(line => reading(line))
}

test "the words that follow a name read from left to right" {
  play(() => {
    (name, letters) = each(("Bo\u{202e}", "Bo"), ("Bo\u{2069}\u{202e}", "Bo"), ("שרה", "שרה"))
    friends = gather_for_match(["Bo", "Di", "Cy"]).renamed([name, "Di", "Cy"])
    play_match(friends, [[1, 1, 2]])
    tab = friends.round_tab("Cy")
    tab.click("To the end")
    winners = if letters == "Bo" { "Bo and Di" } else { "Di and {letters}" }
    expect read(tab, ".verdict h2") == [some("{winners} share the round")]

    tab.click("Next round")
    for lily in [Lily.gold, Lily.gold, Lily.pink] { friends.fold(lily, :left) }
    tab.reload()
    expect read(tab, ".catch-up li") == [some("{letters} folded “Turn left” around the pink lily.")]
  })
}

test "a pond's name leaves the words of its invitation as they are" {
  play(() => {
    friends = gather(["Ann"], pond_name: "Mill\u{202e}")
    tab = joined("Bo").open_tab("/join/{friends.code()}")
    expect read(tab, ".invitation :is(p, h1)")
      == [some("You're invited to fold lilies at"), some("Mill"), some("Ann is there.")]
    expect reading(tab.title()) == "Join Mill"
  })
}

// ## Any name, on every screen

table Piece          | text: Str {
  latin              | "o"
  hebrew             | "ש"
  arabic             | "ع"
  digit              | "1"
  space              | " "
  bracket            | "("
  right_to_left_mark | "\u{200f}"
  embedding          | "\u{202b}"
  override           | "\u{202e}"
  end_of_override    | "\u{202c}"
  isolate            | "\u{2067}"
  end_of_isolate     | "\u{2069}"
  next_line          | "\u{85}"
  paragraph          | "\u{2029}"
}

type Pieces = List<Piece> where it.size <= 10

test "a line reads forward around any name" (pieces: Pieces, rest: Text) {
  name = pieces.map(piece => piece.text).join("") + rest
  expect reading("Remove {isolated(name)} now?") is some(line)
    and line.starts_with("Remove ")
    and line.ends_with(" now?")
}

// This reads the tab's title, and every element but an avatar, whose initials are drawn apart.
fn expect_lines_read_forward(tab: BrowserTab) {
  lines = tab.texts(css("body :not(.avatar, :has(.avatar))")) + [tab.title()]
  expect lines.filter(line => reading(line) is none) == []
}

// Ann and Bo play a match, and begin another, while Cy watches. Their names and the pond's all have
// `odd` at both ends.
fn visit_every_screen(odd: Str, is_tied: Bool) {
  play(() => {
    [ann, bo, cy, mill] = ["Ann", "Bo", "Cy", "Mill"].map(name => "{odd}{name}{odd}") else never
    pond_name = PondName.of(mill) else never
    friends = gather_for_match(["Ann", "Bo"], pond_name: pond_name).renamed([ann, bo])
    play_match(friends, if is_tied { [[1, 1], [1, 1]] } else { [[1, 2], [1, 2]] })
    load_dice(spots_at([1, 2]))
    _ = friends.start()
    host = friends.round_tab(ann)
    expect_lines_read_forward(host)
    for _ in 0..3 { friends.fold(:pink, :left) }

    [watcher] = Friends { ..friends, people: [joined("Cy")] }.renamed([cy]).people else never
    tab = watcher.open_tab("/join/{friends.code()}")
    expect_lines_read_forward(tab)
    tab.click("Join this pond")
    pond = friends.address()
    for address in ["/", "{pond}/scores", "{pond}/rounds/3", "{pond}/rounds/2"] {
      tab.visit(address)
      expect_lines_read_forward(tab)
    }

    for opened in ["1", "18"] {
      tab.type("Petals opened", opened)
      expect_lines_read_forward(tab)
    }

    // Bo is late, and then leaves.
    move_clock(2m)
    host.reload()
    for button in [
      css(".clock .ghost"), "Cancel", "Gathering", css(".people button"), "Cancel",
      "Leave this pond",
    ] {
      host.click(button)
      expect_lines_read_forward(host)
    }

    friends.leave(bo)
    tab.visit("{pond}/rounds/3")
    expect_lines_read_forward(tab)
  })
}

test "no name changes how the rest of a line reads, on any screen" (pieces: Pieces, is_tied: Bool) {
  set_time_limit(2m)
  visit_every_screen(pieces.map(piece => piece.text).join(""), is_tied)
}

test "nor does one that closes an isolate, turns the line and opens another" {
  set_time_limit(2m)
  visit_every_screen("ש\u{2069}\u{202e}\u{2067}", each(false, true))
}
