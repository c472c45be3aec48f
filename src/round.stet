// A round of the game.
import ../share/grid { Square }
import ../share/instruction { Instruction }
import ../share/lilies { Arrangement, Lily, petals_each }
import ../share/round_view { Stage }

// These two are the round's secrets, and are saved apart from it, in private rows.
pub data Spot { square: Square }
pub data Petal { instruction: Instruction }

// That someone folded a petal around a lily, but not what they wrote on it.
pub data Fold { lily: Lily, author_id: Text }

// Everyone at the pond may know all of this.
pub data Round {
  arrangement: Arrangement,

  // Those who are playing, in the order of their turns. It's the turn of the first.
  player_ids: List<Text>,

  // The oldest is first. A petal is known by its position here.
  folds: List<Fold> = [],

  // This counts from 1.
  turn: Int = 1,
}

pub fn Round.petal_count(self, lily: Lily) -> Int { @folds.count(fold => fold.lily == lily) }

pub fn Round.is_full(self, lily: Lily) -> Bool { @petal_count(lily) >= petals_each }

pub fn Round.stage(self) -> Stage {
  claim (result is :opened) == every lily: Lily { @folds.count(fold => fold.lily == lily) >= 6 }

  if @is_full(:pink) and @is_full(:gold) and @is_full(:white) { :opened } else { :folding }
}

// Returns none once the round is over.
pub fn Round.whose_turn(self) -> Text? {
  if @stage() is :folding { @player_ids.first() } else { none }
}

// The positions of a lily's petals, from the inside out.
pub fn Round.positions_on(self, lily: Lily) -> List<Int> {
  List.filled_by(@folds.size, i => i).filter(position => @folds[position].lily == lily)
}

pub fn Round.is_outermost(self, position: Int) -> Bool {
  fold = @folds.get(position) else return false
  @folds[position + 1..].all(later => later.lily != fold.lily)
}

// The round once the player whose turn it is has folded a petal around `lily`.
pub fn Round.with_fold(self, lily: Lily) -> Round {
  require not @player_ids.is_empty()

  Round {
    ..self,
    folds: @folds + [Fold { lily, author_id: @player_ids[0] }],
    player_ids: @player_ids[1..] + [@player_ids[0]],
    turn: @turn + 1,
  }
}
