import ../share/round_view { ShownPetal, Turn }

// Pink is on B3 facing east, with these petals from the inside out. The other two have none.
fn round_with_pink(petals: List<Instruction?>) -> RoundView {
  shown = petals.map(instruction => ShownPetal { author: "ann", is_yours: false, instruction })
  RoundView {
    turn: Turn { pond_id: "mill", round_number: 1, number: 1 },
    pace: :brisk,
    deadline: Moment.epoch(),
    stage: :folding,
    players: [],
    lilies: Lily.all.map(lily => FoldedLily {
      lily,
      start: lilies.first_arrangement.pose(lily),
      petals: if lily is :pink { copy shown } else { [] },
    }),
    new_petals: [],
  }
}

test "the frog turns a lily so that the glide inside takes it to the frog's spot" (seed: u32) {
  var rng = random.new(seed)
  expect choose(round_with_pink([some(:glide)]), Square { column: 1, row: 0 }, edit rng)
    == (:pink, :left)
}

test "the frog never chooses a full lily" (seed: u32, spot: Square, petal: Instruction?) {
  var rng = random.new(seed)
  expect choose(round_with_pink(List.filled(6, petal)), spot, edit rng).0 != :pink
}
