// How the frog chooses a fold. It's given a player's view of the round, so it can't peek.
import random { Rng }
import ../share/grid { Square }
import ../share/instruction { Instruction }
import ../share/lilies { Lily }
import ../share/opening
import ../share/round_view { FoldedLily, RoundView }
import ../share/scoring

// The frog has a poor memory, so it tries this many guesses at the covered petals.
const guess_count = 16

// Returns the fold that would bring a lily nearest to `spot`, on average, if they all opened next.
pub fn choose(round: RoundView, spot: Square, edit rng: Rng) -> (Lily, Instruction) {
  var choices = List<(Lily, Instruction)>()
  for folded in round.lilies.filter(lily => lily.has_room()) {
    for instruction in Instruction.all { choices.push((folded.lily, instruction)) }
  }

  // This breaks ties, so that the frog has no favorite.
  rng.shuffle(edit choices)

  guesses =
    List.filled_by(guess_count, _ => round.lilies.map(lily => guessed_petals(lily, edit rng)))
  choices.min_by(choice => guesses.sum(petals => distance_after(round, petals, choice, spot)))
    else panic("while a round is being played, some lily has room")
}

fn guessed_petals(folded: FoldedLily, edit rng: Rng) -> List<Instruction> {
  folded.petals.map(
    petal => petal.instruction else Instruction.all[rng.below(Instruction.all.size)]
  )
}

// `petals` has a list for each lily.
fn distance_after(
  round: RoundView,
  petals: [List<Instruction>],
  choice: (Lily, Instruction),
  spot: Square,
) -> Int {
  landings = round.lilies.map(folded => {
    var layers = copy petals[Int(folded.lily)]
    if folded.lily == choice.0 { layers.push(choice.1) }
    opening.pose_after(folded.start, opening.open(folded.start, layers)).square
  })

  scoring.distance(spot, landings)
}
