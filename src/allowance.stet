// Ponds and rounds are kept for good, so there's a limit to how many one person adds in a day.
// Everything else that a game saves is bounded by its round.

// That's a new round every minute for over 16 hours.
pub const most = 1000

// How many ponds and rounds a person has added in the day that began at `since`.
pub data Tally { since: Moment, count: Int }

// Returns none if they've added as many as they may. Someone who has never added one has no tally.
pub fn with_one_more(tally: Tally?, now: Moment) -> Tally? {
  // Nobody is refused until they've added a thousand, or for longer than a day.
  claim (result is none) == (tally is some(was) and was.count >= 1000 and now < was.since + 24h)

  // The count only starts again once its day is over.
  claim if result is some(next) {
    if tally is some(was) and now < was.since + 24h {
      next.since == was.since and was.count < next.count <= 1000
    } else {
      next == Tally { since: now, count: 1 }
    }
  }

  if tally is some(today) and now < today.since + 24h {
    return if today.count < most { Tally { ..today, count: today.count + 1 } } else { none }
  }

  Tally { since: now, count: 1 }
}
