// How everyone has done at a pond. This is worked out afresh from the rounds that are over, so
// there's no saved score that could disagree with them.
import fields
import server/backend { User }
import ../share/isolation { isolated }
import ../share/scorecard { Scorecard }
import ./access
import ./endings { Finish, Part, all_finishes }
import ./scorecards { all_scorecards }
import ./state { State }

// A bullseye is a lily that landed right on the player's spot.
pub data Standing {
  id: Text,
  name: Text,
  played: Int = 0,
  wins: Int = 0,
  bullseyes: Int = 0,
  matches_won: Int = 0,
}

pub Standing is fields.Fields

// `distance` is none if the round was won by default. `your_part` is none if the person who asked
// wasn't dealt in, and they only have a distance if they stayed until the lilies opened.
pub data PastRound {
  number: Int,

  // This is one text, for the table to sort by. The page can't tell where each name in it ends, so
  // these are the only names that the server isolates.
  winners: Text,
  distance: Int?,
  your_part: Part?,
  your_distance: Int?,
}

pub PastRound is fields.Fields

// The last of `matches` may still be being played.
pub data Scores { standings: List<Standing>, rounds: List<PastRound>, matches: List<Scorecard> }

export query of_pond(user: User, db: State, id: Text) -> Scores {
  claim succeeds == access.is_at(db, user, id)
  claim if succeeds and access.member(db, user, id) returns member {
    are_totals_of(result.standings, all_finishes(db, member).flat_map(((_, finishes)) => finishes))
  }

  claim if succeeds { are_matches_won(result.standings, result.matches) }
  claim if succeeds and access.member(db, user, id) returns member {
    all_scorecards(db, member) returns _ and identical(result.matches, all_scorecards(db, member))
  }

  viewer = access.member(db, user, id)
  add_up(all_finishes(db, viewer), all_scorecards(db, viewer), user.id)
}

fn add_up(rounds: [(Int, List<Finish>)], cards: List<Scorecard>, viewer_id: Str) -> Scores {
  claim are_totals_of(result.standings, rounds.flat_map(((_, finishes)) => finishes))
  claim identical(result.matches, cards) and are_matches_won(result.standings, cards)

  var past_rounds = List<PastRound>()
  for (number, finishes) in rounds {
    if not finishes.is_empty() { past_rounds.push(past_round(number, finishes, viewer_id)) }
  }

  champion_ids = cards.map(card => card.winners().map(winner => winner.id))
  Scores {
    standings: standings(rounds.flat_map(((_, finishes)) => finishes))
      .map(it => Standing { ..it, matches_won: champion_ids.count(ids => ids.has(it.id)) }),
    rounds: past_rounds,
    matches: cards,
  }
}

// Those with the most wins come first.
fn standings(finishes: [Finish]) -> List<Standing> {
  claim are_totals_of(result, finishes)
  claim result.all_distinct(standing => standing.id)
  claim every i in 1..result.size { result[i - 1].wins >= result[i].wins }

  var by_id = Map<Text, Standing>()
  for done, finish in finishes {
    invariant every id, standing in by_id {
      standing.id == id and is_total_of(standing, finishes[..done])
    }

    invariant every earlier in finishes[..done] { by_id.has(earlier.id) }

    by_id.get_or_insert(finish.id, Standing { id: finish.id, name: finish.name }).add(finish)
  }

  by_id.values().sorted_by(it => (-it.wins, -it.bullseyes, it.name[..]))
}

spec fn are_matches_won(totals: [Standing], cards: [Scorecard]) -> Bool {
  every standing in totals {
    standing.matches_won == cards.count(card => card.winners().any(it => it.id == standing.id))
  }
}

spec fn are_totals_of(totals: [Standing], finishes: [Finish]) -> Bool {
  (every standing in totals { is_total_of(standing, finishes) }) and every finish in finishes {
    any standing in totals { standing.id == finish.id }
  }
}

spec fn is_total_of(standing: Standing, finishes: [Finish]) -> Bool {
  standing.played == finishes.count(it => it.id == standing.id)
    and standing.wins == finishes.count(it => it.id == standing.id and it.is_winner)
    and standing.bullseyes == finishes.count(it => it.id == standing.id and it.distance == 0)
}

fn Standing.add(edit self, finish: Finish) {
  @played += 1
  if finish.is_winner { @wins += 1 }
  if finish.distance == 0 { @bullseyes += 1 }
}

fn past_round(number: Int, finishes: [Finish], viewer_id: Str) -> PastRound {
  winners = finishes.filter(finish => finish.is_winner)
  yours = finishes.first_where(finish => finish.id == viewer_id)
  PastRound {
    number,
    winners: winners.map(winner => winner.name).sorted().map(name => isolated(name)).join(", "),
    distance: winners[0].distance,
    your_part: yours?.part,
    your_distance: yours?.distance,
  }
}
