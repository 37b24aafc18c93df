const three = Grid { side: 3 }

expect three.neighbors(4) == [1, 5, 7, 3]
expect three.neighbors(2) == [5, 1]

test "a row doesn't wrap round to the next" {
  expect three.step(2, :right) is none
  expect not three.are_neighbors(2, 3)
}

test "only the middle of nine cells is off the rim" {
  cell = each(0..9)
  expect three.is_on_rim(cell) == (cell != 4)
}

test "four fine cells lie within each coarse one" {
  fine = Grid { side: 4 }
  expect List.filled_by(16, cell => fine.within(cell, Grid { side: 2 }))
    == [0, 0, 1, 1, 0, 0, 1, 1, 2, 2, 3, 3, 2, 2, 3, 3]
}

test "a patch is found wherever it is, and only if it's whole" {
  (five, left, top) = (Grid { side: 5 }, each(0..3), each(0..3))
  var is_marked = List.filled_by(25, cell => 0 <= cell % 5 - left < 3 and 0 <= cell / 5 - top < 3)
  expect five.has_patch(is_marked)
  is_marked[five.at(left + each(0..3), top + each(0..3))] = false
  expect not five.has_patch(is_marked)
}
