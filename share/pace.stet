// How long a player has to fold, before the others may go on without them.

// `time_after_break` is for each player's first turn in a match's later round, and `usual_time` for
// every other. `Round.time_limit` says which a turn has.
pub table Pace | usual_time: Duration | time_after_break: Duration | title: Str  | description: Str {
  brisk        | 2m                   | 10m                        | "Brisk"     | "two minutes a turn"
  leisurely    | 24h                  | 24h                        | "Leisurely" | "a day a turn"
}
