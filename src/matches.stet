// Going on with a match. rounds.stet starts one.
import calls
import server/backend { After, Tx, User }
import ./access
import ./dealing { Luck }
import ./rounds
import ./state { State }

// Starts the round that follows round `after`, and returns its number. If someone has started it
// already, however long ago, this only returns the number.
export mutation next_round(_user: User, id: Text, after: Int) -> After<NextRound, Int> {
  After(NextRound { pond_id: id, after, luck: dealing.draw_luck() })
}

data NextRound { pond_id: Text, after: Int, luck: Luck }

NextRound is backend.Change {
  fn save(self, user: User, edit db: State, edit tx: Tx) -> Int {
    // This has everyone's spots in hand, and its reply says nothing of them.
    claim if succeeds { result == @after + 1 }

    (number, current) = access.match_to_play(db, access.member(db, user, @pond_id), @after)
    if @after < current.latest_round() { return @after + 1 }
    if db.has_ended(@pond_id, current) { fail calls.invalid("This match is over.") }
    if db.round_in_play(@pond_id) is not none {
      fail calls.invalid("Round {@after} is still being played.")
    }

    next = current.with_next_round()
    round = next.new_round(tx.now)
    rounds.save_spots(
      edit db,
      @pond_id,
      @after + 1,
      @luck.deal(round.arrangement, round.player_ids),
    )
    db.rounds.insert((@pond_id, @after + 1), round)
    db.matches.put((@pond_id, number), next)
    @after + 1
  }
}
