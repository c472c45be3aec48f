// How near the lilies are to the players' spots.
import ./grid { Square }

// The number of steps from a spot to the nearest of the lilies.
pub fn distance(spot: Square, lily_squares: [Square]) -> Int {
  require not lily_squares.is_empty()
  claim every square in lily_squares { result <= spot.distance_to(square) }
  claim any square in lily_squares { result == spot.distance_to(square) }

  lily_squares.map(square => spot.distance_to(square)).min() else panic("there's a lily")
}
