import ./design { Detail, board }
import ./maze { Maze }
import ./pictures { Picture }
import ./puzzle { Puzzle, make }

// The percentage of these cells' corridors that go round a corner.
fn percent_turning(maze: Maze, cells: [Int]) -> Int {
  grid = maze.grid
  corridors = cells.map(cell => maze.passages(cell)).filter(ends => ends.size == 2)
  turning = corridors.count(
    ends => grid.x(ends[0]) != grid.x(ends[1]) and grid.y(ends[0]) != grid.y(ends[1])
  )
  100 * turning / corridors.size
}

fn count_forks(maze: Maze, cells: [Int]) -> Int {
  cells.count(cell => maze.passages(cell).size > 2)
}

fn cells_where(puzzle: Puzzle, holds: fn(Int) -> Bool) -> List<Int> {
  List.filled_by(puzzle.maze.grid.size(), cell => cell).filter(holds)
}

fn harden_top_half(take design: Design) -> Design {
  for square in 0..board.size() / 2 { design.harden(square, true) }
  design
}

test "the picture winds about as much as the dead ends round it" {
  for picture in Picture.all {
    var design = picture.design()
    design.detail = each(Detail.roomy, Detail.fine)
    puzzle = make(design)
    inside = percent_turning(puzzle.maze, cells_where(puzzle, cell => puzzle.is_painted(cell)))
    outside = percent_turning(puzzle.maze, cells_where(puzzle, cell => not puzzle.is_painted(cell)))
    expect (inside - outside).abs() <= 10
  }
}

test "a brushed area has more corners, more wrong turns and more forks in its dead ends" {
  for picture in Picture.all {
    (plain, brushed) = (make(picture.design()), make(harden_top_half(picture.design())))
    half = plain.maze.grid.size() / 2
    on_route = cells_where(plain, cell => cell < half and plain.maze.is_on_route(cell))
    off_route = cells_where(plain, cell => cell < half and not plain.maze.is_on_route(cell))
    for cells in [on_route, off_route] {
      expect percent_turning(brushed.maze, cells) > percent_turning(plain.maze, cells)
      expect count_forks(brushed.maze, cells) > count_forks(plain.maze, cells)
    }
  }
}

test "brushing leaves the links and approaches where they were" {
  design = Picture.night.design()
  (plain, brushed) = (make(design).detours(), make(harden_top_half(design)).detours())
  expect brushed.approaches == plain.approaches and brushed.links.sorted() == plain.links.sorted()
}
