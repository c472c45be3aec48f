// The calls about a match that has begun. rounds.stet starts one.
import calls
import server/backend { After, Tx, User }
import ../share/scorecard { Scorecard }
import ./access
import ./dealing { Luck }
import ./rounds
import ./rules
import ./scorecards { scorecard_for }
import ./state { State }

// The scorecard of the match that this round belongs to. A single round has none.
export query of_round(user: User, db: State, id: Text, round_number: Int) -> Scorecard? {
  claim succeeds == access.is_at(db, user, id)
  claim if succeeds and result is some(card) and access.member(db, user, id) returns member {
    db.matches.row((id, card.number)) is some(it)
      and it.has_round(round_number)
      and scorecard_for(db, member, card.number, it) returns _
      and identical(card, scorecard_for(db, member, card.number, it))
  }

  member = access.member(db, user, id)
  (number, found) = try access.match_of(db, member, round_number)
  scorecard_for(db, member, number, found)
}

// Starts the round that follows round `after`, and returns its number. If someone has started it
// already, however long ago, this only returns the number.
export mutation next_round(_user: User, id: Text, after: Int) -> After<NextRound, Int> {
  After(NextRound { pond_id: id, after, luck: dealing.draw_luck() })
}

data NextRound { pond_id: Text, after: Int, luck: Luck }

NextRound is backend.Change {
  fn save(self, user: User, edit db: State, edit tx: Tx) -> Int {
    // Anyone who is still in a match can go on with it, whatever their tally.
    claim if access.is_at(old db, user, @pond_id)
        and (old db).match_in_play(@pond_id) is some(it)
        and it.has_player(user.id)
        and it.latest_round() == @after
        and (old db).round_in_play(@pond_id) is none {
      succeeds and db.rounds.row((@pond_id, @after + 1)) is not none
    }

    claim identical(db.tallies, (old db).tallies)

    // Whoever presses can't leave a rival who has stepped away less than ten minutes to come back.
    claim if succeeds
        and (old db).rounds.row((@pond_id, result)) is none
        and db.rounds.row((@pond_id, result)) is some(begun) {
      begun.deadline() >= tx.now + 10m
        and every id in begun.player_ids { begun.returning_ids.has(id) }
    }

    // A second press for the same round changes nothing.
    claim if @after < (old db).latest_round(@pond_id) { identical(db, old db) }

    // This has everyone's spots in hand, and its reply says nothing of them.
    claim if succeeds { result == @after + 1 }

    (number, current) = access.match_to_play(db, access.member(db, user, @pond_id), @after)
    if @after < current.latest_round() { return @after + 1 }
    if db.has_ended(@pond_id, current) { fail calls.invalid("This match is over.") }
    if db.round_in_play(@pond_id) is not none {
      fail calls.invalid("Round {@after} is still being played.")
    }

    is_latest = number == db.latest_match(@pond_id) and @after == db.latest_round(@pond_id)
    next = current.with_next_round()
    if not is_latest or next.orders.size > next.length() or not next.latest_order().has(user.id) {
      panic("a match between rounds is the pond's latest, and has another for each who stayed")
    }

    proof rules.next_round_rotates(current)
    round = next.new_round(tx.now)
    rounds.deal_spots(edit db, (@pond_id, @after + 1), round, @luck)
    db.rounds.insert((@pond_id, @after + 1), round)
    db.matches.put((@pond_id, number), next)
    @after + 1
  }
}
