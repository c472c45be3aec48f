// The end of a match.
import icons { Icon }
import ../../share/lilies { Lily }
import ../../share/scorecard { Scorecard }
import ./headline { OneLine }
import ./wording

// This draws nothing until the match is over.
pub view Champion(card: Scorecard) {
  if not card.is_over { return }

  words = headline.of_match(card)

  <div class="champion" role="status">
    <div class="shower" aria-hidden="true">
      for i in 0..18 {
        <span
          class="lily-{Lily.all[i % 3].name}"
          style.left="{i * 37 % 100}%"
          style.animation-delay="{i * 170}ms"
        ></span>
      }
    </div>
    <Icon name={icons.crown}/>
    <h2 class.long={words.is_long()}><OneLine headline={words}/></h2>
    <p>{reason(card)}</p>
  </div>
}

// Draw this along with a match's result. On a wide screen, the champion and the scorecard are both
// in view from the top of the page. They can't be on a narrow one, which stays where it is.
pub view ScrollToResult() {
  task scroll {
    if Window.matches_media("(min-width: 56rem)") { Window.scroll("html", 0, 0) }
  }
}

fn reason(card: Scorecard) -> Text {
  if card.is_won_by_default() { return "Nobody else stayed to its end." }
  [first, second, ..] = card.ranked() else panic("a match has two players")
  total = wording.steps(first.total())
  if first.total() < second.total() {
    "A total of {total} in {card.length()} rounds, to the runner-up's {second.total()}."
  } else if first.wins() > second.wins() {
    "Level at {total}, and ahead by {first.wins().with_noun("round", "rounds")} to {second.wins()}."
  } else {
    "Level at {total}, and on rounds won."
  }
}
