// A round as one person may see it. Whatever is hidden from them is none.
import ./grid { Pose, Square }
import ./instruction { Instruction }
import ./lilies { Lily, petals_each }
import ./pace { Pace }
import ./who { Who }

pub type Stage = folding | opened | called_off

// Names one turn of one round.
pub data Turn { pond_id: Text, round_number: Int, number: Int }

pub data Player { key id: Text, name: Text, is_you: Bool, spot: Square? }

pub fn Player.who(self) -> Who { Who { name: @name, is_you: @is_you } }

pub data ShownPetal { author: Text, is_yours: Bool, instruction: Instruction? }

pub fn ShownPetal.who(self) -> Who { Who { name: @author, is_you: @is_yours } }

// Its petals go from the inside out.
pub data FoldedLily { key lily: Lily, start: Pose, petals: List<ShownPetal> }

pub fn FoldedLily.has_room(self) -> Bool { @petals.size < petals_each }

pub fn FoldedLily.hides_nothing(self) -> Bool {
  @petals.all(petal => petal.instruction is not none)
}

// Names one of a lily's petals. The innermost is at layer 0.
pub data PetalPlace { lily: Lily, layer: Int }

pub data RoundView {
  turn: Turn,
  pace: Pace,
  deadline: Moment,
  stage: Stage,

  // In the order of their turns. It's the turn of the first.
  players: List<Player>,

  // In the order of `Lily.all`.
  lilies: List<FoldedLily>,

  // The petals that this person has to catch up on, oldest first. These only point into `lilies`,
  // so they can't show what a lily hides.
  new_petals: List<PetalPlace>,
}

// Returns none for someone who is only watching.
pub fn RoundView.you(self) -> Player? { @players.first_where(player => player.is_you) }

pub fn RoundView.lily(self, lily: Lily) -> FoldedLily { @lilies[Int(lily)] }

pub fn RoundView.petal(self, place: PetalPlace) -> ShownPetal {
  @lily(place.lily).petals[place.layer]
}

pub fn RoundView.petal_count(self) -> Int { @lilies.sum(lily => lily.petals.size) }

pub fn RoundView.is_your_turn(self) -> Bool {
  @stage is :folding and @players.first()?.is_you == true
}
