// How a round ended for each of its players, which the standings and the scorecards are made of.
import ../share/grid { Square }
import ../share/opening
import ../share/outcome { Placing }
import ../share/round_view { FoldedLily }
import ./access { Member }
import ./account
import ./round { Round }
import ./state { State }
import ./viewing

// Whether someone who was dealt into a round was still in it at its end.
pub type Part = stayed | left

// How a round ended for one of those who were dealt into it.
pub data Finish { id: Text, name: Text, part: Part, distance: Int?, is_winner: Bool }

// Each of the pond's rounds, as its number and how it ended for each player.
pub fn all_finishes(db: State, member: Member) -> List<(Int, List<Finish>)> {
  claim result.size == access.rounds(db, member).size
  claim every i, (number, round) in access.rounds(db, member) {
    finishes_in(db, member, number, round) returns _
      and result[i] == (number, finishes_in(db, member, number, round))
  }

  access.rounds(db, member)
    .map(((number, round)) => (number, finishes_in(db, member, number, round)))
}

pub fn finishes_in(db: State, member: Member, number: Int, round: Round) -> List<Finish> {
  proved require identical(db.rounds.row((member.pond_id, number)), some(round))

  // A round that's over counts once for each player who was dealt a spot, and someone wins it.
  spec is_over = round.stage() is not :folding
  claim every id: Text {
    result.count(it => it.id == id)
      == if is_over and db.spots.row((member.pond_id, number, id)) is not none { 1 } else { 0 }
  }

  claim if is_over and db.is_valid() {
    any it in result { it.is_winner }
  }

  claim every it in result { it.name == account.name_at(db, member.pond_id, it.id) }

  // Whoever went before the end has no win and no bullseye.
  claim every it in result {
    (it.part is :stayed) == round.player_ids.has(it.id)
      and if it.part is :left { not it.is_winner and it.distance is none }
  }

  // If it was called off, whoever stayed wins, but not by a bullseye.
  claim if round.stage() is :called_off {
    every it in result { it.is_winner == (it.part is :stayed) and it.distance is none }
  }

  // If it opened, those who stayed finish as they were placed.
  claim if round.stage() is :opened {
    every it in result {
      it.part is :left or any placing in placings_in(db, member, number, round) {
        placing.player.id == it.id
          and it.distance == placing.distance
          and it.is_winner == placing.is_winner
      }
    }
  }

  if round.stage() is :folding { return [] }
  is_called_off = round.stage() is :called_off
  placings = placings_in(db, member, number, round)
  dealt_ids = access.dealt_ids(db, member, number)

  // The winner is whoever stayed, or else the first of the nearest.
  prove if db.is_valid() and is_called_off { dealt_ids.has(round.player_ids[0]) }
  prove placings.is_empty() or any it in placings { it.is_winner }
  prove if db.is_valid() and not is_called_off {
    placings.first_where(it => it.is_winner) is some(winner)
      and dealt_ids.has(winner.player.id)
      and placings.first_where(it => it.player.id == winner.player.id)?.is_winner == true
  }

  dealt_ids.map(id => {
    has_stayed = round.player_ids.has(id)
    placing = placings.first_where(it => it.player.id == id)
    Finish {
      id,
      name: account.name_at(db, member.pond_id, id),
      part: if has_stayed { :stayed } else { :left },
      distance: placing?.distance,
      is_winner: if is_called_off { has_stayed } else { placing?.is_winner == true },
    }
  })
}

// There are none unless the round has opened.
pub fn placings_in(db: State, member: Member, number: Int, round: Round) -> List<Placing> {
  proved require identical(db.rounds.row((member.pond_id, number)), some(round))
  claim result.size == if round.stage() is :opened { round.player_ids.size } else { 0 }

  // Each player is measured from their spot to the nearest of all three lilies, and the nearest
  // win.
  spec shown = viewing.round_for(db, member, number, round)
  claim every placing in result {
    shown.players.has(placing.player)
      and placing.player.spot == placing.spot
      and (every folded in shown.lilies { placing.distance <= steps_between(placing.spot, folded) })
      and any folded in shown.lilies { placing.distance == steps_between(placing.spot, folded) }
  }

  claim every placing in result {
    placing.is_winner == every rival in result { placing.distance <= rival.distance }
  }

  view = viewing.round_for(db, member, number, round)
  outcome.placings(view.players, outcome.courses(view))
}

spec fn steps_between(spot: Square, folded: FoldedLily) -> Int {
  spot.distance_to(opening.destination(folded.start, outcome.written_on(folded)).square)
}

// No petal or spot is ever missing when a round opens. Nothing calls this.
pub fn every_round_can_be_scored(db: State, member: Member, number: Int) {
  proved require db.is_valid()
  claim never panics

  round = access.round(db, member, number)
  spec shown = viewing.round_for(db, member, number, round)
  prove viewing.is_true_view(shown, db, member.id, (member.pond_id, number), round)
  _ = placings_in(db, member, number, round)
}
