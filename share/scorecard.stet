// How a match stands, and who won it. The page and the server both work that out from here.
import ./who { Who }

// How a round ended for one player. They have no distance if they were out by then, or if it was
// called off.
pub data Mark { distance: Int?, is_winner: Bool }

// It has a mark for each of the match's rounds that's over.
pub data Entry { key id: Text, name: Text, is_you: Bool, is_out: Bool, marks: List<Mark> }

pub fn Entry.who(self) -> Who { Who { name: @name, is_you: @is_you } }
pub fn Entry.total(self) -> Int { @marks.filter_map(mark => mark.distance).sum() }
pub fn Entry.wins(self) -> Int { @marks.count(mark => mark.is_winner) }

// The lowest rank leads.
fn Entry.rank(self) -> (Bool, Int, Int) { (@is_out, @total(), -@wins()) }

pub data Scorecard {
  // A pond's matches count from 1.
  key number: Int,
  first_round: Int,
  is_over: Bool,

  // One for each player who began the match, in its first round's order.
  entries: List<Entry>,
}

// How many rounds the match has, unless it's won by default.
pub fn Scorecard.length(self) -> Int { @entries.size }

// How many of its rounds are over.
pub fn Scorecard.played(self) -> Int { @entries.first()?.marks.size else 0 }

// Where one of the pond's rounds comes in the match, counting from 1.
pub fn Scorecard.place_of(self, round_number: Int) -> Int { round_number - @first_round + 1 }

// The scorecard without any round that follows this one of the pond's.
pub fn Scorecard.through(self, round_number: Int) -> Scorecard {
  claim result.entries.size == @entries.size
  claim every i, entry in result.entries {
    entry == Entry { ..@entries[i], marks: entry.marks }
      and entry.marks.size == (round_number - @first_round + 1).clamp(0, @entries[i].marks.size)
      and every at, mark in entry.marks { mark == @entries[i].marks[at] }
  }

  // It has no champion if it leaves a round out.
  claim result.is_over
    == (@is_over
      and every i, entry in result.entries { entry.marks.size == @entries[i].marks.size })

  count = max(@place_of(round_number), 0)
  Scorecard {
    ..self,
    is_over: @is_over and @entries.all(entry => entry.marks.size <= count),
    entries: @entries.map(entry => Entry {
      ..entry,
      marks: entry.marks[..min(count, entry.marks.size)],
    }),
  }
}

// The leader is first, and those who are out are last.
pub fn Scorecard.ranked(self) -> List<Entry> {
  claim is_permutation(result, @entries)
  claim every i in 1..result.size {
    result[i].is_out or (not result[i - 1].is_out and not beats(result[i], result[i - 1]))
  }

  @entries.sorted_by(entry => entry.rank())
}

// There are none until the match is over.
pub fn Scorecard.winners(self) -> List<Entry> {
  claim every entry in result { @entries.has(entry) }
  claim every entry in @entries {
    result.has(entry)
      == (@is_over
        and not entry.is_out
        and every rival in @entries { rival.is_out or not beats(rival, entry) })
  }

  // If anyone stayed to the end, someone wins.
  claim result.is_empty() == (not @is_over or every entry in @entries { entry.is_out })

  if not @is_over { return [] }
  staying = @entries.filter(entry => not entry.is_out)
  leader = staying.min_by(entry => entry.rank()) else return []
  staying.filter(entry => entry.rank() == leader.rank())
}

spec fn beats(a: Entry, b: Entry) -> Bool {
  a.total() < b.total() or (a.total() == b.total() and a.wins() > b.wins())
}

pub fn Scorecard.is_won_by_default(self) -> Bool {
  @is_over and @entries.count(entry => not entry.is_out) == 1
}
