// A round as one person may see it. Whatever is hidden from them is none.
import ./grid { Pose, Square }
import ./instruction { Instruction }
import ./lilies { Lily }

pub type Stage = folding | opened

// Names one turn of one round.
pub data Turn { pond_id: Text, round_number: Int, number: Int }

pub data Player { key id: Text, name: Text, is_you: Bool, spot: Square? }

pub data ShownPetal { author: Text, is_yours: Bool, instruction: Instruction? }

// Its petals go from the inside out.
pub data FoldedLily { key lily: Lily, start: Pose, petals: List<ShownPetal> }

pub data RoundView {
  turn: Turn,
  stage: Stage,

  // In the order of their turns. It's the turn of the first.
  players: List<Player>,

  // In the order of `Lily.all`.
  lilies: List<FoldedLily>,
}

// Returns none for someone who is only watching.
pub fn RoundView.you(self) -> Player? { @players.first_where(player => player.is_you) }

pub fn RoundView.lily(self, lily: Lily) -> FoldedLily { @lilies[Int(lily)] }
