// Lets a scene choose what chance would.
import ../../share/grid

// Loads the dice for one deal, so that the players get these spots, in the order of their turns.
// Each has to be three steps from the nearest lily. A single round or a match's first is played in
// the order that they joined, unless `order` rearranges them.
pub fn load_dice(spots: List<Text>, order: List<Int> = []) {
  squares = grid.squares().map(square => square.name())
  shuffle_to_front(spots.map(spot => squares.find(spot) else panic("{spot} isn't a square")), 49)
  shuffle_to_front(order, 6)
}

// Gives the answers with which a shuffle of `size` items puts these first.
fn shuffle_to_front(front: List<Int>, size: Int) {
  var items = List.filled_by(size, i => i)
  wanted = front + items.filter(item => not front.has(item))
  for last in reverse 1..size {
    chosen = items.find(wanted[last]) else never
    Random.below.answer_next(chosen)
    items.swap(last, chosen)
  }
}
