// Ponds and rounds are kept for good, so there's a limit to how many one person adds in a day.
// Everything else that a game saves is bounded by its round.

// That's a new round every minute for over 16 hours.
pub const most = 1000

// How many ponds and rounds a person has added in the day that began at `since`.
pub data Tally { since: Moment, count: Int }

// Returns none unless they may add all of these. Someone who has never added one has no tally.
pub fn with_more(tally: Tally?, now: Moment, added: Int) -> Tally? {
  spec so_far = if tally is some(was) and now < was.since + 24h { was.count } else { 0 }

  // Nobody is refused unless they would pass a thousand, or for longer than a day.
  claim (result is none) == (so_far + added > 1000)

  // The count only starts again once its day is over.
  claim if result is some(next) {
    next.count == so_far + added
      and next.since == if tally is some(was) and now < was.since + 24h { was.since } else { now }
  }

  today = if tally is some(was) and now < was.since + 24h {
    was
  } else {
    Tally { since: now, count: 0 }
  }

  if today.count + added <= most { Tally { ..today, count: today.count + added } } else { none }
}

// How many were counted as one tally became the other.
pub fn counted(before: Tally?, after: Tally?) -> Int {
  next = after else return 0
  if before is some(was) and was.since == next.since { next.count - was.count } else { next.count }
}
