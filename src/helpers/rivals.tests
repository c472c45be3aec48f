// Helpers for scenes in which friends play a match.
import calls { ExportCall }
import server/scenarios { wait }
import ../../share/grid
import ../../share/instruction { Instruction }
import ../../share/lilies { Lily }
import ../hosting
import ../matches
import ../pond { PondName }
import ./friends { Friends, gather }

// Friends whose host has chosen a match, and hasn't started it.
pub fn gather_for_match(names: List<Text>, pond_name: PondName = "Mill Pond") -> Friends {
  friends = gather(names, pond_name: pond_name)
  friends.host().send(Server.hosting.set_format(friends.pond_id, :match))
  friends
}

// The call behind "Next round", on the screen that shows the end of round `after`.
pub fn going_on(friends: Friends, after: Int) -> ExportCall<Int> {
  Server.matches.next_round(friends.pond_id, after)
}

// From where the lilies first float, these land them on B5, F2 and C5.
pub const match_folds: List<(Lily, Instruction)> = [
  (:pink, :left), (:gold, :left), (:white, :left),
  (:pink, :left), (:gold, :left), (:white, :left),
  (:pink, :left), (:gold, :left), (:white, :left),
  (:pink, :left), (:gold, :left), (:white, :glide),
  (:pink, :glide), (:gold, :left), (:white, :left),
  (:pink, :right), (:gold, :left), (:white, :drift),
]

// The spots that can be dealt, by their steps from where those land.
const spots_by_distance: List<List<Text>> = [
  ["C5"],
  ["A5", "B6"],
  ["D4", "C7"],
  ["D1", "G4"],
  ["C1", "G5"],
  ["A1"],
  ["G7"],
]

// Loads the dice for one deal, so that the players will end this far from a lily, in the order of
// their turns. In a match's first round that's as they joined, unless `order` rearranges them.
pub fn load_dice(distances: List<Int>, order: List<Int> = []) {
  spots = List.filled_by(distances.size, seat => {
    name = spots_by_distance[distances[seat]][distances[..seat].count(it => it == distances[seat])]
    grid.squares().find_where(square => square.name() == name) else never
  })

  shuffle_to_front(spots, 49)
  shuffle_to_front(order, 6)
}

// Gives the answers with which a shuffle of `size` items puts these first.
fn shuffle_to_front(front: List<Int>, size: Int) {
  var items = List.filled_by(size, i => i)
  wanted = front + items.filter(item => not front.has(item))
  for last in reverse 1..size {
    chosen = items.find(wanted[last]) else never
    Random.below.answer_next(chosen)
    items.swap(last, chosen)
  }
}

// Plays the round that's on to its end, with folds that suit the loaded dice.
pub fn play_out(friends: Friends) {
  for (lily, instruction) in match_folds { friends.fold(lily, instruction) }
}

// Starts a match in which the friends first fold as they joined, and plays as many rounds as there
// are lists. Each has the friends' distances, in that order.
pub fn play_match(friends: Friends, rounds: List<List<Int>>) {
  load_dice(rounds[0])
  first = friends.start()
  play_out(friends)
  for i in 1..rounds.size {
    load_dice(rounds[i][i..] + rounds[i][..i])
    _ = friends.host().send(going_on(friends, first + i - 1))
    play_out(friends)
  }
}

// The same as `play_out`, with whichever folds fit around the frog's.
pub fn play_out_with_frog(friends: Friends) {
  loop {
    lily = friends.round().lilies.first_where(it => it.has_room())?.lily else return
    if friends.order()[0] == "Frog" { wait(4s) } else { friends.fold(lily, :left) }
  }
}
