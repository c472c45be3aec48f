// How everyone has done at a pond. This is worked out afresh from the rounds that are over, so
// there's no saved score that could disagree with them.
import fields
import server/backend { User }
import ../share/grid { Square }
import ../share/isolation { isolated }
import ../share/opening
import ../share/outcome { Placing }
import ../share/round_view { FoldedLily }
import ../share/scorecard { Scorecard }
import ./access { Member }
import ./account
import ./matches
import ./round { Round }
import ./state { State }
import ./viewing

// A bullseye is a lily that landed right on the player's spot.
pub data Standing {
  id: Text,
  name: Text,
  played: Int = 0,
  wins: Int = 0,
  bullseyes: Int = 0,
  matches_won: Int = 0,
}

pub Standing is fields.Fields

// Whether someone who was dealt into a round was still in it at its end.
pub type Part = stayed | left

// `distance` is none if the round was won by default. `your_part` is none if the person who asked
// wasn't dealt in, and they only have a distance if they stayed until the lilies opened.
pub data PastRound {
  number: Int,
  winners: Text,
  distance: Int?,
  your_part: Part?,
  your_distance: Int?,
}

pub PastRound is fields.Fields

// The last of `matches` may still be being played.
pub data Scores { standings: List<Standing>, rounds: List<PastRound>, matches: List<Scorecard> }

// How a round ended for one of those who were dealt into it.
pub data Finish { id: Text, name: Text, part: Part, distance: Int?, is_winner: Bool }

export query of_pond(user: User, db: State, id: Text) -> Scores {
  claim succeeds == access.is_at(db, user, id)
  claim if succeeds and access.member(db, user, id) returns member {
    are_totals_of(result.standings, all_finishes(db, member).flat_map(((_, finishes)) => finishes))
  }

  claim if succeeds { are_matches_won(result.standings, result.matches) }
  claim if succeeds and access.member(db, user, id) returns member {
    matches.all_scorecards(db, member) returns _
      and identical(result.matches, matches.all_scorecards(db, member))
  }

  viewer = access.member(db, user, id)
  add_up(all_finishes(db, viewer), matches.all_scorecards(db, viewer), user.id)
}

// Each of the pond's rounds, as its number and how it ended for each player.
pub fn all_finishes(db: State, member: Member) -> List<(Int, List<Finish>)> {
  claim result.size == access.rounds(db, member).size
  claim every i, (number, round) in access.rounds(db, member) {
    finishes_in(db, member, number, round) returns _
      and result[i] == (number, finishes_in(db, member, number, round))
  }

  access.rounds(db, member)
    .map(((number, round)) => (number, finishes_in(db, member, number, round)))
}

pub fn finishes_in(db: State, member: Member, number: Int, round: Round) -> List<Finish> {
  proved require identical(db.rounds.row((member.pond_id, number)), some(round))

  // A round that's over counts once for each player who was dealt a spot, and someone wins it.
  spec is_over = round.stage() is not :folding
  claim every id: Text {
    result.count(it => it.id == id)
      == if is_over and db.spots.row((member.pond_id, number, id)) is not none { 1 } else { 0 }
  }

  claim if is_over and db.is_valid() {
    any it in result { it.is_winner }
  }

  claim every it in result { it.name == account.name_at(db, member.pond_id, it.id) }

  // Whoever went before the end has no win and no bullseye.
  claim every it in result {
    (it.part is :stayed) == round.player_ids.has(it.id)
      and if it.part is :left { not it.is_winner and it.distance is none }
  }

  // If it was called off, whoever stayed wins, but not by a bullseye.
  claim if round.stage() is :called_off {
    every it in result { it.is_winner == (it.part is :stayed) and it.distance is none }
  }

  // If it opened, those who stayed finish as they were placed.
  claim if round.stage() is :opened {
    every it in result {
      it.part is :left or any placing in placings_in(db, member, number, round) {
        placing.player.id == it.id
          and it.distance == placing.distance
          and it.is_winner == placing.is_winner
      }
    }
  }

  if round.stage() is :folding { return [] }
  is_called_off = round.stage() is :called_off
  placings = placings_in(db, member, number, round)
  dealt_ids = access.dealt_ids(db, member, number)

  // The winner is whoever stayed, or else the first of the nearest.
  prove if db.is_valid() and is_called_off { dealt_ids.has(round.player_ids[0]) }
  prove placings.is_empty() or any it in placings { it.is_winner }
  prove if db.is_valid() and not is_called_off {
    placings.first_where(it => it.is_winner) is some(winner)
      and dealt_ids.has(winner.player.id)
      and placings.first_where(it => it.player.id == winner.player.id)?.is_winner == true
  }

  dealt_ids.map(id => {
    has_stayed = round.player_ids.has(id)
    placing = placings.first_where(it => it.player.id == id)
    Finish {
      id,
      name: account.name_at(db, member.pond_id, id),
      part: if has_stayed { :stayed } else { :left },
      distance: placing?.distance,
      is_winner: if is_called_off { has_stayed } else { placing?.is_winner == true },
    }
  })
}

// There are none unless the round has opened.
pub fn placings_in(db: State, member: Member, number: Int, round: Round) -> List<Placing> {
  proved require identical(db.rounds.row((member.pond_id, number)), some(round))
  claim result.size == if round.stage() is :opened { round.player_ids.size } else { 0 }

  // Each player is measured from their spot to the nearest of all three lilies, and the nearest
  // win.
  spec shown = viewing.round_for(db, member, number, round)
  claim every placing in result {
    shown.players.has(placing.player)
      and placing.player.spot == placing.spot
      and (every folded in shown.lilies { placing.distance <= steps_between(placing.spot, folded) })
      and any folded in shown.lilies { placing.distance == steps_between(placing.spot, folded) }
  }

  claim every placing in result {
    placing.is_winner == every rival in result { placing.distance <= rival.distance }
  }

  view = viewing.round_for(db, member, number, round)
  outcome.placings(view.players, outcome.courses(view))
}

spec fn steps_between(spot: Square, folded: FoldedLily) -> Int {
  spot.distance_to(opening.destination(folded.start, outcome.written_on(folded)).square)
}

// No petal or spot is ever missing when a round opens. Nothing calls this.
pub fn every_round_can_be_scored(db: State, member: Member, number: Int) {
  proved require db.is_valid()
  claim never panics

  round = access.round(db, member, number)
  spec shown = viewing.round_for(db, member, number, round)
  prove viewing.is_true_view(shown, db, member.id, (member.pond_id, number), round)
  _ = placings_in(db, member, number, round)
}

fn add_up(rounds: [(Int, List<Finish>)], cards: List<Scorecard>, viewer_id: Str) -> Scores {
  claim are_totals_of(result.standings, rounds.flat_map(((_, finishes)) => finishes))
  claim identical(result.matches, cards) and are_matches_won(result.standings, cards)

  var past_rounds = List<PastRound>()
  for (number, finishes) in rounds {
    if not finishes.is_empty() { past_rounds.push(past_round(number, finishes, viewer_id)) }
  }

  champion_ids = cards.map(card => card.winners().map(winner => winner.id))
  Scores {
    standings: standings(rounds.flat_map(((_, finishes)) => finishes))
      .map(it => Standing { ..it, matches_won: champion_ids.count(ids => ids.has(it.id)) }),
    rounds: past_rounds,
    matches: cards,
  }
}

// Those with the most wins come first.
fn standings(finishes: [Finish]) -> List<Standing> {
  claim are_totals_of(result, finishes)
  claim result.all_distinct(standing => standing.id)
  claim every i in 1..result.size { result[i - 1].wins >= result[i].wins }

  var by_id = Map<Text, Standing>()
  for done, finish in finishes {
    invariant every id, standing in by_id {
      standing.id == id and is_total_of(standing, finishes[..done])
    }

    invariant every earlier in finishes[..done] { by_id.has(earlier.id) }

    by_id.get_or_insert(finish.id, Standing { id: finish.id, name: finish.name }).add(finish)
  }

  by_id.values().sorted_by(it => (-it.wins, -it.bullseyes, it.name[..]))
}

spec fn are_matches_won(totals: [Standing], cards: [Scorecard]) -> Bool {
  every standing in totals {
    standing.matches_won == cards.count(card => card.winners().any(it => it.id == standing.id))
  }
}

spec fn are_totals_of(totals: [Standing], finishes: [Finish]) -> Bool {
  (every standing in totals { is_total_of(standing, finishes) }) and every finish in finishes {
    any standing in totals { standing.id == finish.id }
  }
}

spec fn is_total_of(standing: Standing, finishes: [Finish]) -> Bool {
  standing.played == finishes.count(it => it.id == standing.id)
    and standing.wins == finishes.count(it => it.id == standing.id and it.is_winner)
    and standing.bullseyes == finishes.count(it => it.id == standing.id and it.distance == 0)
}

fn Standing.add(edit self, finish: Finish) {
  @played += 1
  if finish.is_winner { @wins += 1 }
  if finish.distance == 0 { @bullseyes += 1 }
}

fn past_round(number: Int, finishes: [Finish], viewer_id: Str) -> PastRound {
  winners = finishes.filter(finish => finish.is_winner)
  yours = finishes.first_where(finish => finish.id == viewer_id)
  PastRound {
    number,
    winners: winners.map(winner => winner.name).sorted().map(name => isolated(name)).join(", "),
    distance: winners[0].distance,
    your_part: yours?.part,
    your_distance: yours?.distance,
  }
}
