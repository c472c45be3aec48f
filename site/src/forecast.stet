// Where a lily would go if it opened now, as far as one player can tell.
import ../../share/grid { Square }
import ../../share/instruction { Instruction }
import ../../share/opening
import ../../share/outcome { Course }
import ../../share/round_view { FoldedLily }
import ./guesses { Guess }
import ./wording

// Unless `is_complete`, the course stops short, at a petal that the player can't read.
pub data Forecast { course: Course, is_complete: Bool, has_guesses: Bool }

// `plan` is a petal that the player is thinking of folding around it.
pub fn of(folded: FoldedLily, guessed: [Guess], plan: Instruction?) -> Forecast {
  var known = List<Instruction?>()
  for layer, petal in folded.petals {
    known.push(
      if petal.instruction is none {
        guesses.find(guessed, folded.lily, layer)
      } else {
        petal.instruction
      }
    )
  }

  if plan is not none { known.push(plan) }

  // Any stand-in will do for an unknown petal, since either it's skipped or the course ends there.
  var steps = opening.open(folded.start, known.map(petal => petal else :drift))
  for i in 0..known.size {
    if known[known.size - 1 - i] is none and not steps[i].is_skipped {
      steps.truncate(i)
      break
    }
  }

  Forecast {
    is_complete: steps.size == known.size,
    has_guesses: guessed.any(guess => guess.lily == folded.lily),
    course: Course { lily: folded.lily, start: folded.start, steps },
  }
}

pub fn Forecast.describe(self, spot: Square) -> Text {
  end = @course.end().square
  opening_words =
    "If it opened now{if @has_guesses { " and your guesses are right" } else { "" }}, it would"
  if not @is_complete {
    return "{opening_words} be on {end.name()} when it came to a covered petal. Press a “?” to pencil in a guess."
  }

  if end == spot { return "{opening_words} land right on your spot." }
  "{opening_words} land on {end.name()}, {wording.steps(end.distance_to(spot))} from your spot."
}
