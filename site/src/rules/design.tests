test "the frame takes no paint" {
  var design = Design()
  for square in [0, 5, 20, 39, 395] { design.paint(square, true) }
  expect design.is_blank()
  design.paint(21, true)
  expect design.is_painted(21) and not design.is_blank()
}

test "the doors can't share a square" {
  var design = Design()
  design.place_doors(design.exit, Door { edge: :right, along: 16 })
  expect design == Design()
}

test "a door's own square is nearest to it" (door: Door) {
  expect Door.nearest(door.square()) == door
}

expect Door.nearest(board.at(7, 16)) == Door { edge: :down, along: 7 }
expect Door.nearest(board.at(19, 0)) == Door { edge: :right, along: 1 }
