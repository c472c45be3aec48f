// A line that says who won.
import ../../share/scorecard { Scorecard }
import ../../share/who { Who }
import ./wording

// As in "You and Bo" and "share the match".
pub data Headline { winners: List<Text>, rest: Text }

// Winning one of a match's rounds mustn't read as winning the match.
pub fn of_round(winners: [Who], is_in_match: Bool) -> Headline {
  what = if is_in_match { " the round" } else if winners.size == 1 { "" } else { " the win" }
  cheer = if winners is [winner] and winner.is_you { "!" } else { "" }
  announce(winners, "{what}{cheer}")
}

pub fn of_called_off_round(winner: Who) -> Headline { announce([winner], " by default") }

pub fn of_match(card: Scorecard) -> Headline {
  how = if card.is_won_by_default() { " by default" } else { "" }
  announce(card.winners().map(entry => entry.who()), " the match{how}")
}

// You come first, and the others by name. `ending` follows the verb.
fn announce(winners: [Who], ending: Str) -> Headline {
  verb = match winners {
    [winner] => if winner.is_you { "win" } else { "wins" }
    else => "share"
  }

  Headline {
    winners: winners.sorted_by(it => (not it.is_you, it.name[..])).map(it => it.label()),
    rest: "{verb}{ending}",
  }
}

pub fn Headline.text(self) -> Text { "{wording.list(@winners)} {@rest}" }

// A headline like this is set in smaller type, so that more of its names fit.
pub fn Headline.is_long(self) -> Bool { @text().char_count() > 32 }

// Above a scorecard, a headline keeps to one line, so that no name can push that out of view. The
// longest names are cut short, and every other word stays whole.
pub view OneLine(headline: Headline) {
  <span class="one-line">
    for i, piece in wording.list_pieces(headline.winners) key i {
      <span class.winner={piece.is_name}>"{piece.text} "</span>
    }
    <span>{headline.rest}</span>
  </span>
}
