// How long a player has to fold, before the others may go on without them.

pub table Pace | time_limit: Duration | title: Str  | description: Str {
  brisk        | 2m                   | "Brisk"     | "two minutes a turn"
  leisurely    | 24h                  | "Leisurely" | "a day a turn"
}
