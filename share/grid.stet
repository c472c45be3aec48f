// The pond's grid, and where a lily is on it.

pub const size = 7

// A column counts from the west bank, and a row from the north bank.
pub type Line = Int where 0 <= it < size

pub data Square { column: Line, row: Line }

// Every square, a row at a time.
pub fn squares() -> List<Square> {
  List.filled_by(size * size, i => Square { column: i % size, row: i / size })
}

// The number of steps to `other`, along rows and columns.
pub fn Square.distance_to(self, other: Square) -> Int {
  claim result >= 0 and (result == 0) == (self == other)

  (@column - other.column).abs() + (@row - other.row).abs()
}

pub fn column_name(column: Line) -> Text { "{Char(u8('A' + column))}" }

// As on a map, so the north-west corner is A1.
pub fn Square.name(self) -> Text { "{column_name(@column)}{@row + 1}" }

pub table Heading | eastward: Int | southward: Int {
  north           | 0             | -1
  east            | 1             | 0
  south           | 0             | 1
  west            | -1            | 0
}

pub table Heading.to_right(self) -> Heading {
  :north => :east
  :east  => :south
  :south => :west
  :west  => :north
}

pub data Pose { square: Square, heading: Heading }

// Goes backward if `steps` is negative. A lily that reaches the bank stops there.
pub fn Pose.drifted(self, steps: i8) -> Pose {
  column = (@square.column + @heading.eastward * steps).clamp(0, size - 1)
  row = (@square.row + @heading.southward * steps).clamp(0, size - 1)
  Pose { square: Square { column, row }, heading: @heading }
}

// A quarter of a turn, clockwise.
pub fn Pose.turned_right(self) -> Pose { Pose { square: @square, heading: @heading.to_right() } }
