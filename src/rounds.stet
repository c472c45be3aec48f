// Starting a round, and looking at one.
import calls
import server/backend { After, Tx, User }
import server/private_rows { Private }
import ../share/round_view { RoundView }
import ../share/seats
import ./access
import ./dealing { Luck }
import ./round { Round, Spot }
import ./state { State }
import ./viewing

export query one(user: User, db: State, id: Text, number: Int) -> RoundView {
  member = access.member(db, user, id)
  viewing.round_for(db, member, number, access.round(db, member, number))
}

// Returns the new round's number.
export mutation start(_user: User, id: Text) -> After<Start, Int> {
  After(Start { pond_id: id, luck: dealing.draw_luck() })
}

data Start { pond_id: Text, luck: Luck }

Start is backend.Change {
  fn save(self, user: User, edit db: State, edit tx: Tx) -> Int {
    pond = access.hosted_pond(db, user, @pond_id)
    latest = db.latest_round(@pond_id)
    if db.round_in_play(@pond_id) is not none {
      fail calls.invalid("Round {latest} is still being played.")
    }

    if pond.player_ids().size < seats.fewest {
      fail calls.invalid("It takes two to play. Invite a friend or the frog first.")
    }

    number = latest + 1
    dealt = @luck.deal(pond.arrangement, pond.player_ids())
    for (player_id, square) in dealt {
      db.spots.insert((@pond_id, number, player_id), Private(player_id, Spot { square }))
    }

    player_ids = dealt.map(((player_id, _)) => player_id)
    round = Round { arrangement: pond.arrangement, pace: pond.pace, player_ids, turn_began: tx.now }
    db.rounds.insert((@pond_id, number), round)
    number
  }
}
