import ./pictures { from_art }

test "a line has no gaps, and ends where it should" (from: Square, to: Square) {
  squares = [from] + line(from, to)
  expect squares.last() == to
  for i in 1..squares.size { expect board.are_neighbors(squares[i - 1], squares[i]) }
}

expect line(board.at(1, 1), board.at(5, 2)) == [22, 23, 43, 44, 45]

test "fill stays inside an outline, even one that only meets at corners" {
  var design = from_art(".##.\n#..#\n.##.")
  Tool.fill.use(edit design, board.at(2, 2), false)
  expect design == from_art(".##.\n####\n.##.")
}

test "mirroring paints both sides, but moves a door just once" {
  var design = Design()
  Tool.paint.use(edit design, board.at(2, 1), true)
  expect design == from_art(".#..............#.")
  Tool.entrance.use(edit design, board.at(0, 7), true)
  expect design.entrance == Door { edge: :left, along: 7 }
}

test "the harder brush doesn't wrap round the board's edge, and easier undoes it" {
  var design = Design()
  Tool.harder.use(edit design, board.at(0, 1), false)
  expect design.hard_squares() == [0, 1, 20, 21, 40, 41]
  Tool.easier.use(edit design, board.at(1, 0), false)
  expect design.hard_squares() == [40, 41]
}
