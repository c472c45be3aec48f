// A match's scorecard, and its later rounds. rounds.stet starts one.
import calls
import server/backend { After, Tx, User }
import ../share/scorecard { Entry, Mark, Scorecard }
import ./access { Member }
import ./account
import ./dealing { Luck }
import ./match { Match }
import ./rounds
import ./rules
import ./scores { Finish }
import ./state { State }

// The scorecard of the match that this round belongs to. A single round has none.
export query of_round(user: User, db: State, id: Text, round_number: Int) -> Scorecard? {
  claim succeeds == access.is_at(db, user, id)
  claim if succeeds and result is some(card) and access.member(db, user, id) returns member {
    db.matches.row((id, card.number)) is some(it)
      and it.has_round(round_number)
      and scorecard_for(db, member, card.number, it) returns _
      and identical(card, scorecard_for(db, member, card.number, it))
  }

  member = access.member(db, user, id)
  (number, found) = try access.match_of(db, member, round_number)
  scorecard_for(db, member, number, found)
}

// Each of the pond's matches, from the first.
pub fn all_scorecards(db: State, member: Member) -> List<Scorecard> {
  claim result.size == access.matches(db, member).size
  claim every i, (number, it) in access.matches(db, member) {
    scorecard_for(db, member, number, it) returns _
      and identical(result[i], scorecard_for(db, member, number, it))
  }

  access.matches(db, member).map(((number, it)) => scorecard_for(db, member, number, it))
}

// This is worked out afresh from the match's rounds, as the standings are.
pub fn scorecard_for(db: State, member: Member, number: Int, it: Match) -> Scorecard {
  claim result.number == number and result.first_round == it.first_round
  claim result.is_over == db.has_ended(member.pond_id, it)

  // It has a row for each player who began the match, and a mark for how they finished each round.
  claim result.entries.size == it.length()
  claim every seat, entry in result.entries {
    entry.id == it.player_ids()[seat]
      and entry.name == account.name_at(db, member.pond_id, entry.id)
      and entry.is_out == it.out_ids.has(entry.id)
  }

  claim if finished_rounds(db, member, it) returns rounds_over {
    every entry in result.entries {
      entry.marks.size == rounds_over.size
        and every i, finishes in rounds_over { entry.marks[i] == mark_of(entry.id, finishes) }
    }
  }

  // A match that's over has a winner, and nobody wins one that they left.
  claim if result.winners() returns winners {
    (every winner in winners { it.has_player(winner.id) })
      and if rules.match_has_players(it) {
        winners.is_empty() == not db.has_ended(member.pond_id, it)
      }
  }

  finished = finished_rounds(db, member, it)
  Scorecard {
    number,
    first_round: it.first_round,
    is_over: db.has_ended(member.pond_id, it),
    entries: it.player_ids().map(id => Entry {
      id,
      name: account.name_at(db, member.pond_id, id),
      is_you: id == member.id,
      is_out: it.out_ids.has(id),
      marks: finished.map(finishes => mark_of(id, finishes)),
    }),
  }
}

// How each of its rounds that's over ended. Only its latest may still be being played.
pub fn finished_rounds(db: State, member: Member, it: Match) -> List<List<Finish>> {
  spec is_unfinished = db.rounds.row((member.pond_id, it.latest_round()))?.stage() == :folding
  claim result.size == it.orders.size - (if is_unfinished { 1 } else { 0 })
  claim every i, finishes in result {
    db.rounds.row((member.pond_id, it.first_round + i)) is some(round)
      and scores.finishes_in(db, member, it.first_round + i, round) returns _
      and identical(finishes, scores.finishes_in(db, member, it.first_round + i, round))
  }

  is_folding = db.rounds.get((member.pond_id, it.latest_round()))?.stage() == :folding
  List.filled_by(it.orders.size - (if is_folding { 1 } else { 0 }), i => {
    number = it.first_round + i
    round = db.rounds.get((member.pond_id, number)) else panic("a match's rounds are saved with it")
    scores.finishes_in(db, member, number, round)
  })
}

fn mark_of(id: Str, finishes: [Finish]) -> Mark {
  claim (any it in finishes {
    it.id == id and result == Mark { distance: it.distance, is_winner: it.is_winner }
  }) or (finishes.all(it => it.id != id) and result == Mark { distance: none, is_winner: false })

  finish = finishes.first_where(it => it.id == id)
  Mark { distance: finish?.distance, is_winner: finish?.is_winner == true }
}

// Starts the round that follows round `after`, and returns its number. If someone has started it
// already, however long ago, this only returns the number.
export mutation next_round(_user: User, id: Text, after: Int) -> After<NextRound, Int> {
  After(NextRound { pond_id: id, after, luck: dealing.draw_luck() })
}

data NextRound { pond_id: Text, after: Int, luck: Luck }

NextRound is backend.Change {
  fn save(self, user: User, edit db: State, edit tx: Tx) -> Int {
    // Anyone who is still in a match can go on with it, whatever their tally.
    claim if access.is_at(old db, user, @pond_id)
        and (old db).match_in_play(@pond_id) is some(it)
        and it.has_player(user.id)
        and it.latest_round() == @after
        and (old db).round_in_play(@pond_id) is none {
      succeeds and db.rounds.row((@pond_id, @after + 1)) is not none
    }

    claim identical(db.tallies, (old db).tallies)

    // Whoever presses can't leave a rival who has stepped away less than ten minutes to come back.
    claim if succeeds
        and (old db).rounds.row((@pond_id, result)) is none
        and db.rounds.row((@pond_id, result)) is some(begun) {
      begun.deadline() >= tx.now + 10m
        and every id in begun.player_ids { begun.returning_ids.has(id) }
    }

    // A second press for the same round changes nothing.
    claim if @after < (old db).latest_round(@pond_id) { identical(db, old db) }

    // This has everyone's spots in hand, and its reply says nothing of them.
    claim if succeeds { result == @after + 1 }

    (number, current) = access.match_to_play(db, access.member(db, user, @pond_id), @after)
    if @after < current.latest_round() { return @after + 1 }
    if db.has_ended(@pond_id, current) { fail calls.invalid("This match is over.") }
    if db.round_in_play(@pond_id) is not none {
      fail calls.invalid("Round {@after} is still being played.")
    }

    is_latest = number == db.latest_match(@pond_id) and @after == db.latest_round(@pond_id)
    next = current.with_next_round()
    if not is_latest or next.orders.size > next.length() or not next.latest_order().has(user.id) {
      panic("a match between rounds is the pond's latest, and has another for each who stayed")
    }

    proof rules.next_round_rotates(current)
    round = next.new_round(tx.now)
    rounds.deal_spots(edit db, (@pond_id, @after + 1), round, @luck)
    db.rounds.insert((@pond_id, @after + 1), round)
    db.matches.put((@pond_id, number), next)
    @after + 1
  }
}
