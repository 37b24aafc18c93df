test "a bulge takes in two cells, whichever way round its step is named" {
  (a, b) = each((0, 1), (1, 0))
  var strand = Strand(Grid { side: 3 }, [0, 1, 2])
  strand.bulge(a, b, :down)
  expect strand.cells() == [0, 3, 4, 1, 2]
  expect strand.has(3) and not strand.has(5) and not strand.are_joined(0, 1)
}

test "one crossing cuts a loop off, and another splices it back in" {
  var strand = Strand(Grid { side: 3 }, [0, 1, 2, 5, 4, 3, 6, 7, 8])
  strand.cross(1, 5)
  expect strand.cells() == [0, 1, 4, 3, 6, 7, 8]
  strand.cross(1, 5)
  expect strand.cells() == [0, 1, 2, 5, 4, 3, 6, 7, 8]
  expect strand.cells().filter(cell => strand.turns_at(cell)) == [2, 5, 3, 6]
}
