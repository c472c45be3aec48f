// The three lilies, and where the host has floated them.
import ./grid { Pose, Square }

pub const petals_each = 6

pub table Lily | title: Str | initial: Str {
  pink         | "Pink"     | "P"
  gold         | "Gold"     | "G"
  white        | "White"    | "W"
}

pub data Arrangement { pink: Pose, gold: Pose, white: Pose }
  where is_open_water(pink.square)
    and is_open_water(gold.square)
    and is_open_water(white.square)
    and pink.square != gold.square
    and gold.square != white.square
    and white.square != pink.square

// Lilies begin away from the bank, so that each has room to drift in any direction.
pub fn is_open_water(square: Square) -> Bool {
  0 < square.column < grid.size - 1 and 0 < square.row < grid.size - 1
}

pub const first_arrangement = Arrangement {
  pink: Pose { square: Square { column: 1, row: 2 }, heading: :east },
  gold: Pose { square: Square { column: 5, row: 1 }, heading: :south },
  white: Pose { square: Square { column: 4, row: 5 }, heading: :north },
}

pub fn Arrangement.pose(self, lily: Lily) -> Pose {
  match lily {
    :pink => @pink
    :gold => @gold
    :white => @white
  }
}

pub fn Arrangement.squares(self) -> List<Square> {
  claim result.size == 3 and every lily: Lily { result[Int(lily)] == @pose(lily).square }

  [@pink.square, @gold.square, @white.square]
}

pub fn Arrangement.lily_on(self, square: Square) -> Lily? {
  Lily.all.first_where(lily => @pose(lily).square == square)
}

// Returns none if that's along the bank, or another lily is there.
pub fn Arrangement.moved(self, lily: Lily, to: Pose) -> Arrangement? {
  if not is_open_water(to.square) { return none }
  if @lily_on(to.square) is some(there) and there != lily { return none }
  match lily {
    :pink => Arrangement { ..self, pink: to }
    :gold => Arrangement { ..self, gold: to }
    :white => Arrangement { ..self, white: to }
  }
}
