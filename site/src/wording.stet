// Phrases that several screens use.

// As in "Ann, Bo and Cy".
pub fn list(names: [Text]) -> Text { list_pieces(names).map(piece => piece.text).join(" ") }

// A name with any comma that follows it, or else the word "and".
pub data ListPiece { text: Text, is_name: Bool }

// What `list` puts spaces between, for a view that draws each name apart.
pub fn list_pieces(names: [Text]) -> List<ListPiece> {
  var pieces = List<ListPiece>()
  for i, name in names {
    to_come = names.size - 1 - i
    pieces.push(ListPiece { text: if to_come > 1 { "{name}," } else { name }, is_name: true })
    if to_come == 1 { pieces.push(ListPiece { text: "and", is_name: false }) }
  }

  pieces
}

expect list([]) == "" and list(["Ann"]) == "Ann"
expect list(["Ann", "Bo"]) == "Ann and Bo" and list(["Ann", "Bo", "Cy"]) == "Ann, Bo and Cy"

// A lily has six petals, and a match has up to six rounds.
pub const ordinals: List<Text> = ["1st", "2nd", "3rd", "4th", "5th", "6th"]

pub fn steps(count: Int) -> Text { count.with_noun("step", "steps") }

// Where a round comes in its match.
pub fn place(number: Int, length: Int) -> Text { "{number} of {length} in the match" }

// For a match that's between rounds.
pub fn progress(played: Int, length: Int) -> Text { "Match: {played} of {length} played" }

// For a drawing, where the browser can't cut text short by itself.
pub fn shortened(text: Str, most: Int) -> Text {
  if text.char_count() <= most { return text }
  var start = ""
  for letter in text.chars {
    if start.char_count() == most - 1 { break }
    start.push_char(letter)
  }

  "{start.trim()}…"
}

expect shortened("Zoë", 3) == "Zoë" and shortened("Éloïse", 5) == "Éloï…"
