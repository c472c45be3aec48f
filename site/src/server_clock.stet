// Tells the server's time on a device whose own date may be wrong, by timing how long it has been
// since the server gave it.

// The server gave `time` in reply to a question that was sent at `asked`.
pub data Reading { time: Moment, asked: MonotonicTime }

// This takes the question to have arrived at once. So a slow reply makes it run ahead, and a player
// is never shown time that they don't have.
pub fn Reading.time_at(self, instant: MonotonicTime) -> Moment { @time + (instant - @asked) }

// Both clocks are read to the millisecond.
const rounding = 2ms

// The reading to go by once `latest` has come, at `answered`. The earlier one stands if the new
// reply fits it, so that one slow reply doesn't make the countdown jump.
pub fn best(earlier: Reading?, latest: Reading, answered: MonotonicTime) -> Reading {
  kept = earlier else return latest
  fits = kept.time_at(latest.asked) <= latest.time <= kept.time_at(answered) + rounding
  if fits { kept } else { latest }
}
