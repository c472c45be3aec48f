// What happens when a round's lilies open. The page and the server both work it out from here.
import ./grid { Pose, Square }
import ./lilies { Lily }
import ./opening { Step }
import ./round_view { FoldedLily, Player, RoundView }
import ./scoring

// The way that one lily goes.
pub data Course { key lily: Lily, start: Pose, steps: List<Step> }

pub fn Course.end(self) -> Pose { opening.pose_after(@start, @steps) }

// `distance` is from the player's spot to the nearest lily.
pub data Placing { player: Player, spot: Square, distance: Int, is_winner: Bool }

// Returns each lily's course. Before the opening there are none.
pub fn courses(round: RoundView) -> List<Course> {
  if round.stage is :opened { round.lilies.map(course) } else { [] }
}

fn course(folded: FoldedLily) -> Course {
  petals = folded.petals.map(petal => petal.instruction else panic("an opened lily hides nothing"))
  Course { lily: folded.lily, start: folded.start, steps: opening.open(folded.start, petals) }
}

// How the players stand at the end of these courses, with the nearest first.
pub fn placings(players: [Player], followed: [Course]) -> List<Placing> {
  if followed.is_empty() { return [] }
  landings = followed.map(it => it.end().square)
  spots = players.map(player => player.spot else panic("an opened round hides no spot"))
  wins = scoring.winners(spots, landings)
  List
    .filled_by(players.size, i => Placing {
      player: players[i],
      spot: spots[i],
      distance: scoring.distance(spots[i], landings),
      is_winner: wins[i],
    })
    .sorted_by(placing => placing.distance)
}
