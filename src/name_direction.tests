// A name may have right-to-left letters, or marks that set the direction of what follows them.
import test_tabs { BrowserTab, css }
import server/scenarios
import ../share/lilies { Lily }
import ./account { joined }
import ./friends { gather }
import ./main { play }
import ./names { renamed }
import ./rivals { gather_for_match, play_match }

with scenarios, test_tabs

// A plain model of Unicode's bidirectional algorithm (UAX #9), for a line that runs from left to
// right. It gives the letters in the order that they're stored, or none if any of the line may be
// drawn out of that order, other than within an isolate.
fn reading(line: Str) -> Text? {
  var letters = "", depth = 0
  for c in line.chars {
    match c {
      '\u{2066}'..='\u{2068}' => depth += 1
      '\u{2069}' => depth = max(depth - 1, 0)

      // An embedding or an override lasts until its isolate ends.
      '\u{202a}'..='\u{202e}' => if depth == 0 { return none }

      // A paragraph's end closes every isolate early.
      '\n' | '\r' | '\u{1c}'..='\u{1e}' | '\u{85}' | '\u{2029}' => return none
      '\u{590}'..='\u{8ff}' | '\u{200f}' if depth == 0 => return none
      else => letters.push_char(c)
    }
  }

  if depth == 0 { letters } else { none }
}

fn read(tab: BrowserTab, selector: Str) -> List<Text?> {
  tab.texts(css(selector)).map(line => reading(line))
}

test "the words that follow a name read from left to right" {
  play(() => {
    (name, letters) = each(("Bo\u{202e}", "Bo"), ("Bo\u{2069}\u{202e}", "Bo"), ("שרה", "שרה"))
    friends = renamed(gather_for_match(["Bo", "Di", "Cy"]), [name, "Di", "Cy"])
    play_match(friends, [[1, 1, 2]])
    tab = friends.round_tab("Cy")
    tab.click("To the end")
    winners = if letters == "Bo" { "Bo and Di" } else { "Di and {letters}" }
    expect read(tab, ".verdict h2") == [some("{winners} share the round")]

    tab.click("Next round")
    for lily in [Lily.gold, Lily.gold, Lily.pink] { friends.fold(lily, :left) }
    tab.reload()
    expect read(tab, ".catch-up li") == [some("{letters} folded “Turn left” around the pink lily.")]
  })
}

test "a pond's name leaves the words of its invitation as they are" {
  play(() => {
    friends = gather(["Ann"], pond_name: "Mill\u{202e}")
    tab = joined("Bo").open_tab("/join/{friends.code()}")
    expect read(tab, ".invitation :is(p, h1)")
      == [some("You're invited to fold lilies at"), some("Mill"), some("Ann is there.")]
    expect reading(tab.title()) == "Join Mill"
  })
}
