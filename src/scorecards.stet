// Works out a match's scorecard from its rounds. share/scorecard.stet says who wins it.
import ../share/scorecard { Entry, Mark, Scorecard }
import ./access { Member }
import ./account
import ./endings { Finish }
import ./match { Match }
import ./rules
import ./state { State }

// Each of the pond's matches, from the first.
pub fn all_scorecards(db: State, member: Member) -> List<Scorecard> {
  claim result.size == access.matches(db, member).size
  claim every i, (number, it) in access.matches(db, member) {
    scorecard_for(db, member, number, it) returns _
      and identical(result[i], scorecard_for(db, member, number, it))
  }

  access.matches(db, member).map(((number, it)) => scorecard_for(db, member, number, it))
}

// This is worked out afresh from the match's rounds, as the standings are.
pub fn scorecard_for(db: State, member: Member, number: Int, it: Match) -> Scorecard {
  claim result.number == number and result.first_round == it.first_round
  claim result.is_over == db.has_ended(member.pond_id, it)

  // It has a row for each player who began the match, and a mark for how they finished each round.
  claim result.entries.size == it.length()
  claim every seat, entry in result.entries {
    entry.id == it.player_ids()[seat]
      and entry.name == account.name_at(db, member.pond_id, entry.id)
      and entry.is_out == it.out_ids.has(entry.id)
  }

  claim if finished_rounds(db, member, it) returns rounds_over {
    every entry in result.entries {
      entry.marks.size == rounds_over.size
        and every i, finishes in rounds_over { entry.marks[i] == mark_of(entry.id, finishes) }
    }
  }

  // A match that's over has a winner, and nobody wins one that they left.
  claim if result.winners() returns winners {
    (every winner in winners { it.has_player(winner.id) })
      and if rules.match_has_players(it) {
        winners.is_empty() == not db.has_ended(member.pond_id, it)
      }
  }

  finished = finished_rounds(db, member, it)
  Scorecard {
    number,
    first_round: it.first_round,
    is_over: db.has_ended(member.pond_id, it),
    entries: it.player_ids().map(id => Entry {
      id,
      name: account.name_at(db, member.pond_id, id),
      is_you: id == member.id,
      is_out: it.out_ids.has(id),
      marks: finished.map(finishes => mark_of(id, finishes)),
    }),
  }
}

// How each of its rounds that's over ended. Only its latest may still be being played.
pub fn finished_rounds(db: State, member: Member, it: Match) -> List<List<Finish>> {
  spec is_unfinished = db.rounds.row((member.pond_id, it.latest_round()))?.stage() == :folding
  claim result.size == it.orders.size - (if is_unfinished { 1 } else { 0 })
  claim every i, finishes in result {
    db.rounds.row((member.pond_id, it.first_round + i)) is some(round)
      and endings.finishes_in(db, member, it.first_round + i, round) returns _
      and identical(finishes, endings.finishes_in(db, member, it.first_round + i, round))
  }

  is_folding = db.rounds.get((member.pond_id, it.latest_round()))?.stage() == :folding
  List.filled_by(it.orders.size - (if is_folding { 1 } else { 0 }), i => {
    number = it.first_round + i
    round = db.rounds.get((member.pond_id, number)) else panic("a match's rounds are saved with it")
    endings.finishes_in(db, member, number, round)
  })
}

fn mark_of(id: Str, finishes: [Finish]) -> Mark {
  claim (any it in finishes {
    it.id == id and result == Mark { distance: it.distance, is_winner: it.is_winner }
  }) or (finishes.all(it => it.id != id) and result == Mark { distance: none, is_winner: false })

  finish = finishes.first_where(it => it.id == id)
  Mark { distance: finish?.distance, is_winner: finish?.is_winner == true }
}
