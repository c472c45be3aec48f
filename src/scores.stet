// How everyone has done at a pond. This is worked out afresh from the opened rounds, so there's no
// saved score that could disagree with them.
import fields
import server/backend { User }
import ../share/grid { Square }
import ../share/opening
import ../share/outcome { Placing }
import ../share/round_view { FoldedLily }
import ./access { Member }
import ./round { Round }
import ./state { State }
import ./viewing

// A bullseye is a lily that landed right on the player's spot.
pub data Standing { id: Text, name: Text, played: Int = 0, wins: Int = 0, bullseyes: Int = 0 }

pub Standing is fields.Fields

// `your_distance` is none if the person who asked didn't play that round to its end.
pub data PastRound { number: Int, winners: Text, distance: Int, your_distance: Int? }

pub PastRound is fields.Fields

pub data Scores { standings: List<Standing>, rounds: List<PastRound> }

export query of_pond(user: User, db: State, id: Text) -> Scores {
  claim succeeds == access.is_at(db, user, id)
  claim if succeeds and access.member(db, user, id) returns member {
    are_totals_of(result.standings, all_placings(db, member).flat_map(((_, placings)) => placings))
  }

  add_up(all_placings(db, access.member(db, user, id)))
}

// Each of the pond's rounds, as its number and its placings.
pub fn all_placings(db: State, member: Member) -> List<(Int, List<Placing>)> {
  claim result.size == access.rounds(db, member).size
  claim every i, (number, round) in access.rounds(db, member) {
    result[i] == (number, placings_in(db, member, number, round))
  }

  access.rounds(db, member)
    .map(((number, round)) => (number, placings_in(db, member, number, round)))
}

// There are none unless the round has opened.
pub fn placings_in(db: State, member: Member, number: Int, round: Round) -> List<Placing> {
  proved require identical(db.rounds.row((member.pond_id, number)), some(round))
  claim result.size == if round.stage() is :opened { round.player_ids.size } else { 0 }

  // A round that's over counts once for each player who was dealt a spot, and someone wins it.
  spec is_over = round.stage() is not :folding
  claim every id: Text {
    result.count(it => it.player.id == id)
      == if is_over and db.spots.row((member.pond_id, number, id)) is not none { 1 } else { 0 }
  }

  claim if is_over and db.is_valid() {
    any it in result { it.is_winner }
  }

  // Each player is measured from their spot to the nearest of all three lilies, and the nearest
  // win.
  spec shown = viewing.round_for(db, member, number, round)
  claim every placing in result {
    shown.players.has(placing.player)
      and placing.player.spot == placing.spot
      and (every folded in shown.lilies { placing.distance <= steps_between(placing.spot, folded) })
      and any folded in shown.lilies { placing.distance == steps_between(placing.spot, folded) }
  }

  claim every placing in result {
    placing.is_winner == every rival in result { placing.distance <= rival.distance }
  }

  view = viewing.round_for(db, member, number, round)
  outcome.placings(view.players, outcome.courses(view))
}

spec fn steps_between(spot: Square, folded: FoldedLily) -> Int {
  spot.distance_to(opening.destination(folded.start, outcome.written_on(folded)).square)
}

// No petal or spot is ever missing when a round opens. Nothing calls this.
pub fn every_round_can_be_scored(db: State, member: Member, number: Int) {
  proved require db.is_valid()
  claim never panics

  _ = placings_in(db, member, number, access.round(db, member, number))
}

fn add_up(rounds: [(Int, List<Placing>)]) -> Scores {
  claim are_totals_of(result.standings, rounds.flat_map(((_, placings)) => placings))

  var past_rounds = List<PastRound>()
  for (number, placings) in rounds {
    if not placings.is_empty() { past_rounds.push(past_round(number, placings)) }
  }

  Scores { standings: standings(rounds.flat_map(((_, placings)) => placings)), rounds: past_rounds }
}

// Those with the most wins come first.
fn standings(placings: [Placing]) -> List<Standing> {
  claim are_totals_of(result, placings)
  claim result.all_distinct(standing => standing.id)
  claim every i in 1..result.size { result[i - 1].wins >= result[i].wins }

  var by_id = Map<Text, Standing>()
  for done, placing in placings {
    invariant every id, standing in by_id {
      standing.id == id and is_total_of(standing, placings[..done])
    }

    invariant every earlier in placings[..done] { by_id.has(earlier.player.id) }

    player = placing.player
    by_id.get_or_insert(player.id, Standing { id: player.id, name: player.name }).add(placing)
  }

  by_id.values().sorted_by(it => (-it.wins, -it.bullseyes, it.name[..]))
}

spec fn are_totals_of(totals: [Standing], placings: [Placing]) -> Bool {
  (every standing in totals { is_total_of(standing, placings) }) and every placing in placings {
    any standing in totals { standing.id == placing.player.id }
  }
}

spec fn is_total_of(standing: Standing, placings: [Placing]) -> Bool {
  standing.played == placings.count(it => it.player.id == standing.id)
    and standing.wins == placings.count(it => it.player.id == standing.id and it.is_winner)
    and standing.bullseyes == placings.count(it => it.player.id == standing.id and it.distance == 0)
}

fn Standing.add(edit self, placing: Placing) {
  @played += 1
  if placing.is_winner { @wins += 1 }
  if placing.distance == 0 { @bullseyes += 1 }
}

fn past_round(number: Int, placings: [Placing]) -> PastRound {
  winners = placings.filter(placing => placing.is_winner)
  PastRound {
    number,
    winners: winners.map(winner => winner.player.name).sorted().join(", "),
    distance: winners[0].distance,
    your_distance: placings.first_where(placing => placing.player.is_you)?.distance,
  }
}
