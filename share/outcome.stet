// What happens when a round's lilies open. The page and the server both work it out from here.
import ./grid { Pose, Square }
import ./instruction { Instruction }
import ./lilies { Lily }
import ./opening { Step }
import ./round_view { FoldedLily, Player, RoundView }
import ./scoring

// The way that one lily goes.
pub data Course { key lily: Lily, start: Pose, steps: List<Step> }

pub fn Course.end(self) -> Pose { opening.pose_after(@start, @steps) }

// `distance` is from the player's spot to the nearest lily.
pub data Placing { player: Player, spot: Square, distance: Int, is_winner: Bool }

// Returns each lily's course. Before the opening there are none.
pub fn courses(round: RoundView) -> List<Course> {
  require round.stage is not :opened or round.lilies.all(folded => folded.hides_nothing())
  claim never panics
  claim result.size == if round.stage is :opened { round.lilies.size } else { 0 }
  claim every i, it in result { is_course_of(it, round.lilies[i]) }

  if round.stage is :opened { round.lilies.map(course) } else { [] }
}

fn course(folded: FoldedLily) -> Course {
  proved require folded.hides_nothing()
  claim never panics
  claim is_course_of(result, folded)

  petals = folded.petals.map(petal => petal.instruction else panic("an opened lily hides nothing"))
  Course { lily: folded.lily, start: folded.start, steps: opening.open(folded.start, petals) }
}

pub spec fn is_course_of(it: Course, folded: FoldedLily) -> Bool {
  it.lily == folded.lily
    and it.start == folded.start
    and it.steps == opening.open(folded.start, written_on(folded))
    and it.end() == opening.destination(folded.start, written_on(folded))
}

// The stand-in is never used once the lily has opened.
pub spec fn written_on(folded: FoldedLily) -> [Instruction] {
  folded.petals.map(petal => petal.instruction else :skip)
}

// How the players stand at the end of these courses, with the nearest first.
pub fn placings(players: [Player], followed: [Course]) -> List<Placing> {
  require followed.is_empty() or players.all(player => player.spot is not none)
  claim never panics
  claim if followed.is_empty() {
    result.is_empty()
  } else {
    is_permutation(result.map(it => it.player), players)
  }

  claim every placing in result {
    placing.player.spot == placing.spot
      and placing.distance == scoring.distance(placing.spot, followed.map(it => it.end().square))
  }

  claim every placing in result {
    placing.is_winner == every rival in result { placing.distance <= rival.distance }
  }

  claim every i in 1..result.size { result[i - 1].distance <= result[i].distance }

  if followed.is_empty() { return [] }
  landings = followed.map(it => it.end().square)
  spots = players.map(player => player.spot else panic("an opened round hides no spot"))
  wins = scoring.winners(spots, landings)
  List
    .filled_by(players.size, i => Placing {
      player: players[i],
      spot: spots[i],
      distance: scoring.distance(spots[i], landings),
      is_winner: wins[i],
    })
    .sorted_by(placing => placing.distance)
}
