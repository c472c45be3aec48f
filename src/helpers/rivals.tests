// Helpers for scenes in which friends play a match.
import calls { ExportCall }
import server/scenarios { wait }
import ../../share/instruction { Instruction }
import ../../share/lilies { Lily }
import ../hosting
import ../matches
import ../pond { PondName }
import ./dice { load_dice }
import ./friends { Friends, gather }

// Friends whose host has chosen a match, and hasn't started it.
pub fn gather_for_match(names: List<Text>, pond_name: PondName = "Mill Pond") -> Friends {
  friends = gather(names, pond_name: pond_name)
  friends.host().send(Server.hosting.set_format(friends.pond_id, :match))
  friends
}

// The call behind "Next round", on the screen that shows the end of round `after`.
pub fn going_on(friends: Friends, after: Int) -> ExportCall<Int> {
  Server.matches.next_round(friends.pond_id, after)
}

// From where the lilies first float, these land them on B5, F2 and C5.
pub const match_folds: List<(Lily, Instruction)> = [
  (:pink, :left), (:gold, :left), (:white, :left),
  (:pink, :left), (:gold, :left), (:white, :left),
  (:pink, :left), (:gold, :left), (:white, :left),
  (:pink, :left), (:gold, :left), (:white, :glide),
  (:pink, :glide), (:gold, :left), (:white, :left),
  (:pink, :right), (:gold, :left), (:white, :drift),
]

// The spots that can be dealt, by their steps from where those land.
const spots_by_distance: List<List<Text>> = [
  ["C5"],
  ["A5", "B6"],
  ["D4", "C7"],
  ["D1", "G4"],
  ["C1", "G5"],
  ["A1"],
  ["G7"],
]

// Spots for `load_dice`, whose players will end this far from a lily.
pub fn spots_at(distances: List<Int>) -> List<Text> {
  List.filled_by(distances.size, seat => {
    spots_by_distance[distances[seat]][distances[..seat].count(it => it == distances[seat])]
  })
}

// Plays the round that's on to its end, with the folds that `spots_at` counts on.
pub fn play_out(friends: Friends) {
  for (lily, instruction) in match_folds { friends.fold(lily, instruction) }
}

// Starts a match in which the friends first fold as they joined, and plays as many rounds as there
// are lists. Each has the friends' distances, in that order.
pub fn play_match(friends: Friends, rounds: List<List<Int>>) {
  load_dice(spots_at(rounds[0]))
  first = friends.start()
  play_out(friends)
  for i in 1..rounds.size {
    load_dice(spots_at(rounds[i][i..] + rounds[i][..i]))
    _ = friends.host().send(going_on(friends, first + i - 1))
    play_out(friends)
  }
}

// The same as `play_out`, with whichever folds fit around the frog's.
pub fn play_out_with_frog(friends: Friends) {
  loop {
    lily = friends.round().lilies.first_where(it => it.has_room())?.lily else return
    if friends.order()[0] == "Frog" { wait(4s) } else { friends.fold(lily, :left) }
  }
}
