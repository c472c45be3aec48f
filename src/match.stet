// A match is a run of rounds, one for each player, who take turns to go first.
import server/store
import ../share/lilies { Arrangement }
import ../share/pace { Pace }
import ./round { Round }
import ./rules

// Everyone at the pond may know all of this.
pub data Match {
  // The pond's number for its first round. The rest follow that one.
  first_round: Int,
  arrangement: Arrangement,
  pace: Pace,

  // The order that each of its rounds so far began with.
  orders: List<List<Text>>,

  // Those who left or were removed before its end.
  out_ids: List<Text> = [],
} where not orders.is_empty()

// By pond and round.
pub data MatchIndexes { round: store.Index<(Text, Int)> }

pub MatchIndexes is store.Indexes<(Text, Int), Match> {
  fn add_keys(edit self, key: (Text, Int), it: Match) {
    claim every pond_id: Text, number: Int {
      @round.has((pond_id, number))
        == ((old @round).has((pond_id, number)) or (pond_id == key.0 and it.has_round(number)))
    }

    for next in it.first_round..it.latest_round() + 1 {
      invariant every pond_id: Text, number: Int {
        @round.has((pond_id, number))
          == ((old @round).has((pond_id, number))
            or (pond_id == key.0 and it.first_round <= number < next))
      }

      @round.add_unique((key.0, next))
    }
  }
}

pub fn Match.beginning_with(number: Int, round: Round) -> Match {
  Match {
    first_round: number,
    arrangement: round.arrangement,
    pace: round.pace,
    orders: [round.player_ids],
  }
}

// Everyone who began it, in the first round's order.
pub fn Match.player_ids(self) -> List<Text> { @orders[0] }

// How many rounds it has, unless it's won by default.
pub fn Match.length(self) -> Int { @player_ids().size }

pub fn Match.has_player(self, id: Text) -> Bool { @player_ids().has(id) and not @out_ids.has(id) }

pub fn Match.staying_ids(self) -> List<Text> { @player_ids().filter(id => not @out_ids.has(id)) }

pub fn Match.latest_round(self) -> Int { @first_round + @orders.size - 1 }
pub fn Match.has_round(self, number: Int) -> Bool { @first_round <= number <= @latest_round() }
pub fn Match.latest_order(self) -> List<Text> { @orders[@orders.size - 1] }

// ## How a match moves on

// Whoever went first goes to the back, and only then is anyone dropped.
pub fn Match.with_next_round(self) -> Match {
  last = @latest_order()
  order = (last[1..] + [last[0]]).filter(id => not @out_ids.has(id))
  Match { ..self, orders: @orders + [order] }
}

pub fn Match.without_player(self, id: Text) -> Match {
  claim identical(result, Match { ..self, out_ids: @out_ids + [id] })
  claim if @staying_ids().size >= 2 and rules.match_has_players(self) {
    rules.match_has_players(result)
  }

  prove if @staying_ids().size >= 2 and rules.match_has_players(self) {
    @staying_ids()[0] != @staying_ids()[1]
  }

  Match { ..self, out_ids: @out_ids + [id] }
}

// Its latest round, as that begins.
pub fn Match.new_round(self, now: Moment) -> Round {
  // Everyone has a longer first turn to come, unless it's the match's first round.
  claim every id in result.player_ids { result.returning_ids.has(id) == (@orders.size > 1) }

  Round {
    arrangement: @arrangement,
    pace: @pace,
    player_ids: @latest_order(),
    turn_began: now,
    returning_ids: if @orders.size > 1 { @latest_order() } else { [] },
  }
}
