fn on(column: grid.Line, row: grid.Line) -> Square { Square { column, row } }

test "distance is counted along rows and columns, to the nearest lily" {
  expect distance(on(0, 0), [on(2, 2), on(0, 3), on(6, 6)]) == 3
  expect distance(on(6, 1), [on(4, 3)]) == 4
}

test "the nearest spot wins, whichever lily it's near" {
  expect winners([on(0, 0), on(6, 5), on(3, 0)], [on(1, 1), on(6, 6)]) == [false, true, false]
}

test "a tie is shared, even if one player has a second lily nearby" {
  expect winners([on(0, 0), on(6, 5), on(3, 3)], [on(0, 1), on(1, 0), on(6, 6)])
    == [true, true, false]
}
