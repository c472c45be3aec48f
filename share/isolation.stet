// A name can have any characters, and a browser lets some of them reorder the rest of a line. Names
// are saved as they were typed, and go through `isolated` wherever they're shown.

// The name, made safe to put among other words. Its own letters keep their direction. This is text
// and not a <bdi>, since titles and dialogs take only text.
pub fn isolated(name: Str) -> Text {
  letters = plain(name)

  // Nothing before U+0300 runs from right to left, or joins the letter in front of it.
  if letters.chars.all(c => c < '\u{300}') { letters } else { "\u{2068}{letters}\u{2069}" }
}

// The name without whatever could end its isolation early, or outlast it.
pub fn plain(name: Str) -> Text {
  var letters = ""
  for c in name.chars {
    match c {
      // These begin or end an embedding, an override or an isolate.
      '\u{202a}'..='\u{202e}' | '\u{2066}'..='\u{2069}' => {}

      // These end a line or a paragraph.
      '\n' | '\r' | '\u{1c}'..='\u{1e}' | '\u{85}' | '\u{2028}' | '\u{2029}' => letters.push(' ')
      else => letters.push_char(c)
    }
  }

  letters
}

expect isolated("Zoë") == "Zoë" and isolated("Bo\u{2069}\u{202e}") == "Bo"
expect isolated("שרה\u{2029}Bo") == "\u{2068}שרה Bo\u{2069}"
