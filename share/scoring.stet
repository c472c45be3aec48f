// How near the lilies are to the players' spots.
import ./grid { Square }

// The number of steps from a spot to the nearest of the lilies.
pub fn distance(spot: Square, lily_squares: [Square]) -> Int {
  require not lily_squares.is_empty()
  claim every square in lily_squares { result <= spot.distance_to(square) }
  claim any square in lily_squares { result == spot.distance_to(square) }

  lily_squares.map(square => spot.distance_to(square)).min() else panic("there's a lily")
}

// Says, for each spot, whether its player wins. Those who are equally near share the win.
pub fn winners(spots: [Square], lily_squares: [Square]) -> List<Bool> {
  require not lily_squares.is_empty()
  claim result.size == spots.size
  claim every i, spot in spots {
    result[i]
      == any lily in lily_squares { is_unbeaten(spot.distance_to(lily), spots, lily_squares) }
  }

  // A round that's played to the end never lacks a winner, and landing on a spot never loses.
  claim spots.is_empty() or result.has(true)
  claim every i, spot in spots {
    if lily_squares.has(spot) { result[i] }
  }

  distances = spots.map(spot => distance(spot, lily_squares))
  nearest = distances.min()
  distances.map(steps => steps == nearest)
}

// No lily is fewer than this many steps from any spot.
spec fn is_unbeaten(steps: Int, spots: [Square], lily_squares: [Square]) -> Bool {
  every spot in spots {
    every lily in lily_squares { steps <= spot.distance_to(lily) }
  }
}
