// What has been folded since a player's last petal.
import ../../share/lilies { Lily }
import ../../share/round_view { RoundView, ShownPetal }

pub view CatchUp(round: RoundView) {
  if round.new_petals.is_empty() { return }

  <section class="catch-up">
    <h2>
      if round.new_petals.size == round.petal_count() { "So far" } else { "Since your last petal" }
    </h2>
    <ol>
      for place in round.new_petals key (place.lily, place.layer) {
        <li>{line(round.petal(place), place.lily)}</li>
      }
    </ol>
  </section>
}

fn line(petal: ShownPetal, lily: Lily) -> Text {
  if petal.instruction is some(words) {
    "{petal.who().label()} folded “{words.title}” around the {lily.name} lily."
  } else {
    "{petal.who().label()} folded a petal around the {lily.name} lily. It's now covered."
  }
}
