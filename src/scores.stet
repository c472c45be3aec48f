// How everyone has done at a pond. This is worked out afresh from the opened rounds, so there's no
// saved score that could disagree with them.
import fields
import server/backend { User }
import ../share/outcome { Placing }
import ./access
import ./state { State }
import ./viewing

// A bullseye is a lily that landed right on the player's spot.
pub data Standing { id: Text, name: Text, played: Int = 0, wins: Int = 0, bullseyes: Int = 0 }

pub Standing is fields.Fields

// `your_distance` is none if the person who asked didn't play that round to its end.
pub data PastRound { number: Int, winners: Text, distance: Int, your_distance: Int? }

pub PastRound is fields.Fields

pub data Scores { standings: List<Standing>, rounds: List<PastRound> }

export query of_pond(user: User, db: State, id: Text) -> Scores {
  member = access.member(db, user, id)
  var standings = Map<Text, Standing>(), rounds = List<PastRound>()
  for number in 1..=db.latest_round(id) {
    round = viewing.round_for(db, member, number, access.round(db, member, number))
    if round.stage is not :opened { continue }
    placings = outcome.placings(round.players, outcome.courses(round))
    rounds.push(past_round(number, placings))
    for placing in placings {
      player = placing.player
      standings.get_or_insert(player.id, Standing { id: player.id, name: player.name }).add(placing)
    }
  }

  ranked = standings.values().sorted_by(it => (-it.wins, -it.bullseyes, it.name[..]))
  Scores { standings: ranked, rounds }
}

fn Standing.add(edit self, placing: Placing) {
  @played += 1
  if placing.is_winner { @wins += 1 }
  if placing.distance == 0 { @bullseyes += 1 }
}

fn past_round(number: Int, placings: [Placing]) -> PastRound {
  winners = placings.filter(placing => placing.is_winner)
  PastRound {
    number,
    winners: winners.map(winner => winner.player.name).sorted().join(", "),
    distance: winners[0].distance,
    your_distance: placings.first_where(placing => placing.player.is_you)?.distance,
  }
}
