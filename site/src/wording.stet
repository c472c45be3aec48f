// Phrases that several screens use.

// As in "Ann, Bo and Cy".
pub fn list(names: [Text]) -> Text {
  last = names.last() else return ""
  if names.size == 1 { last } else { "{names[..names.size - 1].join(", ")} and {last}" }
}

expect list([]) == "" and list(["Ann"]) == "Ann"
expect list(["Ann", "Bo", "Cy"]) == "Ann, Bo and Cy"

// A lily has six petals, and a match has up to six rounds.
pub const ordinals: List<Text> = ["1st", "2nd", "3rd", "4th", "5th", "6th"]

pub fn steps(count: Int) -> Text { count.with_noun("step", "steps") }

// Where a round comes in its match.
pub fn place(number: Int, length: Int) -> Text { "{number} of {length} in the match" }

// For a match that's between rounds.
pub fn progress(played: Int, length: Int) -> Text { "Match: {played} of {length} played" }

// For a drawing, where the browser can't cut text short by itself.
pub fn shortened(text: Str, most: Int) -> Text {
  if text.char_count() <= most { return text }
  var start = ""
  for letter in text.chars {
    if start.char_count() == most - 1 { break }
    start.push_char(letter)
  }

  "{start.trim()}…"
}

expect shortened("Zoë", 3) == "Zoë" and shortened("Éloïse", 5) == "Éloï…"
