// A match's scorecard, and its later rounds. rounds.stet starts one.
import calls
import server/backend { After, Tx, User }
import ../share/scorecard { Entry, Mark, Scorecard }
import ./access { Member }
import ./account
import ./dealing { Luck }
import ./match { Match }
import ./rounds
import ./rules
import ./scores { Finish }
import ./state { State }

// The scorecard of the match that this round belongs to. A single round has none.
export query of_round(user: User, db: State, id: Text, round_number: Int) -> Scorecard? {
  claim succeeds == access.is_at(db, user, id)

  member = access.member(db, user, id)
  (number, found) = try access.match_of(db, member, round_number)
  scorecard_for(db, member, number, found)
}

// Each of the pond's matches, from the first.
pub fn all_scorecards(db: State, member: Member) -> List<Scorecard> {
  claim result.size == access.matches(db, member).size
  claim every i, (number, it) in access.matches(db, member) {
    scorecard_for(db, member, number, it) returns _
      and identical(result[i], scorecard_for(db, member, number, it))
  }

  access.matches(db, member).map(((number, it)) => scorecard_for(db, member, number, it))
}

// This is worked out afresh from the match's rounds, as the standings are.
pub fn scorecard_for(db: State, member: Member, number: Int, it: Match) -> Scorecard {
  finished = finished_rounds(db, member, it)
  Scorecard {
    number,
    first_round: it.first_round,
    is_over: db.has_ended(member.pond_id, it),
    entries: it.player_ids().map(id => Entry {
      id,
      name: account.name_at(db, member.pond_id, id),
      is_you: id == member.id,
      is_out: it.out_ids.has(id),
      marks: finished.map(finishes => mark_of(id, finishes)),
    }),
  }
}

// How each of its rounds that's over ended. Only its latest may still be being played.
pub fn finished_rounds(db: State, member: Member, it: Match) -> List<List<Finish>> {
  spec is_unfinished = db.rounds.row((member.pond_id, it.latest_round()))?.stage() == :folding
  claim result.size == it.orders.size - (if is_unfinished { 1 } else { 0 })
  claim every i, finishes in result {
    db.rounds.row((member.pond_id, it.first_round + i)) is some(round)
      and scores.finishes_in(db, member, it.first_round + i, round) returns _
      and identical(finishes, scores.finishes_in(db, member, it.first_round + i, round))
  }

  is_folding = db.rounds.get((member.pond_id, it.latest_round()))?.stage() == :folding
  List.filled_by(it.orders.size - (if is_folding { 1 } else { 0 }), i => {
    number = it.first_round + i
    round = db.rounds.get((member.pond_id, number)) else panic("a match's rounds are saved with it")
    scores.finishes_in(db, member, number, round)
  })
}

fn mark_of(id: Str, finishes: [Finish]) -> Mark {
  finish = finishes.first_where(it => it.id == id)
  Mark { distance: finish?.distance, is_winner: finish?.is_winner == true }
}

// Starts the round that follows round `after`, and returns its number. If someone has started it
// already, however long ago, this only returns the number.
export mutation next_round(_user: User, id: Text, after: Int) -> After<NextRound, Int> {
  After(NextRound { pond_id: id, after, luck: dealing.draw_luck() })
}

data NextRound { pond_id: Text, after: Int, luck: Luck }

NextRound is backend.Change {
  fn save(self, user: User, edit db: State, edit tx: Tx) -> Int {
    // This has everyone's spots in hand, and its reply says nothing of them.
    claim if succeeds { result == @after + 1 }

    (number, current) = access.match_to_play(db, access.member(db, user, @pond_id), @after)
    if @after < current.latest_round() { return @after + 1 }
    if db.has_ended(@pond_id, current) { fail calls.invalid("This match is over.") }
    if db.round_in_play(@pond_id) is not none {
      fail calls.invalid("Round {@after} is still being played.")
    }

    is_latest = number == db.latest_match(@pond_id) and @after == db.latest_round(@pond_id)
    next = current.with_next_round()
    if not is_latest or next.orders.size > next.length() or not next.latest_order().has(user.id) {
      panic("a match between rounds is the pond's latest, and has another for each who stayed")
    }

    proof rules.next_round_rotates(current)
    round = next.new_round(tx.now)
    rounds.deal_spots(edit db, (@pond_id, @after + 1), round, @luck)
    db.rounds.insert((@pond_id, @after + 1), round)
    db.matches.put((@pond_id, number), next)
    @after + 1
  }
}
