// A round as one person may see it. Whatever is hidden from them is none.
import ./grid { Pose, Square }
import ./lilies { Lily }

pub data Player { key id: Text, name: Text, is_you: Bool, spot: Square? }

pub data FoldedLily { key lily: Lily, start: Pose }

pub data RoundView {
  number: Int,

  // In the order of their turns. It's the turn of the first.
  players: List<Player>,
  lilies: List<FoldedLily>,
}

// Returns none for someone who is only watching.
pub fn RoundView.you(self) -> Player? { @players.first_where(player => player.is_you) }
