// A line that says who won.
import ./wording

// As in "You and Bo" and "share the match".
pub data Headline { winners: List<Text>, rest: Text }

pub fn Headline.text(self) -> Text { "{wording.list(@winners)} {@rest}" }

// A headline like this is set in smaller type, so that more of its names fit.
pub fn Headline.is_long(self) -> Bool { @text().char_count() > 32 }

// Above a scorecard, a headline keeps to one line, so that no name can push that out of view. The
// longest names are cut short, and every other word stays whole.
pub view OneLine(headline: Headline) {
  live count = headline.winners.size

  <span class="one-line">
    for i, name in headline.winners key i {
      <span class="winner">"{name}{if i < @count - 2 { "," } else { "" }} "</span>
      if i == @count - 2 { <span>"and "</span> }
    }
    <span>{headline.rest}</span>
  </span>
}
