// Chance decides the order of the turns, each player's spot, and the frog's guesses.
import random { Rng }
import server/backend { Tx }
import ../share/grid { Square }
import ../share/lilies { Arrangement, Lily }
import ../share/scoring
import ../share/seats

// Every spot begins this far from the nearest lily, so that nobody has a head start.
const starting_distance = 3

// A transaction can't draw random numbers, so they're drawn before it, when it isn't yet known who
// is playing or where the lilies are. These are all of the squares and all of the seats, shuffled.
pub type Luck { squares: List<Square>, seat_order: List<Int> }
  claim @squares.all_distinct(square => square)
  claim is_permutation(@seat_order, range_list(0, seats.most))

pub fn draw_luck() -> Luck {
  Luck {
    squares: shuffled(grid.squares()),
    seat_order: shuffled(List.filled_by(seats.most, i => i)),
  }
}

// The spots are secret, so this doesn't use the module `random`, whose numbers can be predicted.
fn shuffled<T>(take items: List<T>) -> List<T> {
  claim is_permutation(result, old items)

  for last in reverse 1..items.size { items.swap(last, Random.below(last + 1)) }
  items
}

// Puts the players in the order of their turns.
pub fn Luck.order(self, player_ids: [Text]) -> List<Text> {
  require player_ids.size <= seats.most
  claim result.size == player_ids.size
  claim every id in player_ids { result.has(id) }
  claim every id in result { player_ids.has(id) }

  // Each seat comes once.
  proof permutation_filter(@seat_order, range_list(0, seats.most), seat => seat < player_ids.size)
  prove range_list(0, seats.most).filter(seat => seat < player_ids.size)
    == range_list(0, player_ids.size)
  @seat_order.filter(seat => seat < player_ids.size).map(seat => player_ids[seat])
}

// Gives each player a spot.
pub fn Luck.deal(self, arrangement: Arrangement, player_ids: [Text]) -> List<(Text, Square)> {
  claim result.size == player_ids.size and every i, (id, _) in result { id == player_ids[i] }
  claim result.all_distinct(it => it.1)
  claim every (_, spot) in result { scoring.distance(spot, arrangement.squares()) == 3 }

  lily_squares = arrangement.squares()
  spots = @squares.filter(square => scoring.distance(square, lily_squares) == starting_distance)

  // Different seats take different squares.
  prove spots.all_distinct(square => square)
  List.filled_by(player_ids.size, seat => (player_ids[seat], spots[seat]))
}

// Dice to throw inside a transaction, whose seed nobody is ever sent.
pub fn secret_dice(edit tx: Tx) -> Rng {
  // An id's first 14 digits tell the time, and its last 18 can't be guessed.
  random.new(tx.new_id()[17..].parse_digits(16) else panic("an id is 32 hex digits"))
}
