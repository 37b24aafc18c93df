test "a bulge takes in two cells, whichever way round its step is named" {
  (a, b) = each((0, 1), (1, 0))
  var strand = Strand(Grid { side: 3 }, [0, 1, 2])
  strand.bulge(a, b, :down)
  expect strand.cells() == [0, 3, 4, 1, 2]
  expect strand.has(3) and not strand.has(5) and not strand.are_joined(0, 1)
}
