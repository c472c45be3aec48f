// What the host starts: one round, or a match that has a round for each player.

pub table Format | title: Str {
  single_round   | "Single round"
  match          | "Match"
}
