import ../../share/lilies
import ../../share/round_view { ShownPetal }

// The pink lily, on B3 facing east, with these petals from the inside out.
fn pink(petals: List<Instruction?>) -> FoldedLily {
  FoldedLily {
    lily: :pink,
    start: lilies.first_arrangement.pink,
    petals: petals.map(instruction => ShownPetal { author: "bo", is_yours: false, instruction }),
  }
}

fn ending(forecast: Forecast) -> (Text, Bool) {
  (forecast.course.end().square.name(), forecast.is_complete)
}

test "a plan opens before the petals that are already there" {
  expect ending(of(pink([]), [], none)) == ("B3", true)
  expect ending(of(pink([some(:glide)]), [], :right)) == ("B5", true)
}

test "a forecast stops at a covered petal, even if one further in is known" {
  expect ending(of(pink([some(:glide), none, some(:drift)]), [], none)) == ("C3", false)
}

test "a covered petal doesn't matter if it's skipped, unless that skip is skipped" {
  expect ending(of(pink([some(:glide), none, some(:skip)]), [], none)) == ("D3", true)
  expect ending(of(pink([some(:glide), none, some(:skip)]), [], :skip)) == ("B3", false)
}

test "a guess stands in for its own petal, and no other" {
  folded = pink([some(:glide), none, some(:drift)])
  expect ending(of(folded, [Guess { lily: :pink, layer: 1, instruction: :left }], none))
    == ("C1", true)
  expect ending(of(folded, [Guess { lily: :gold, layer: 1, instruction: :left }], none))
    == ("C3", false)
}

test "a forecast is put in words" {
  spot = Square { column: 3, row: 2 }
  expect of(pink([]), [], :glide).describe(spot)
    == "If it opened now, it would land right on your spot."
  expect of(pink([]), [], :back).describe(spot)
    == "If it opened now, it would land on A3, 3 steps from your spot."
}
