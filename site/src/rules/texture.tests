import ./design { Detail, board }
import ./maze { Maze }
import ./pictures { Picture }
import ./puzzle { Puzzle, make }

// The percentage of these cells' corridors that go round a corner.
fn percent_turning(maze: Maze, cells: [Int]) -> Int {
  grid = maze.grid
  corridors = cells.map(cell => maze.passages(cell)).filter(ends => ends.size == 2)
  turning = corridors.count(
    ends => grid.x(ends[0]) != grid.x(ends[1]) and grid.y(ends[0]) != grid.y(ends[1])
  )
  100 * turning / corridors.size
}

fn count_forks(maze: Maze, cells: [Int]) -> Int {
  cells.count(cell => maze.passages(cell).size > 2)
}

fn cells_where(puzzle: Puzzle, holds: fn(Int) -> Bool) -> List<Int> {
  List.filled_by(puzzle.maze.grid.size(), cell => cell).filter(holds)
}

// `percent_walled` is of the sides between a painted cell and an unpainted one. `longest_wall` is
// the most of those that make one straight, unbroken wall.
data Outline { percent_walled: Int, longest_wall: Int }

fn outline_of(puzzle: Puzzle) -> Outline {
  grid = puzzle.maze.grid
  var sides = 0, walls = 0, longest_wall = 0
  for (across, along) in [(1, grid.side), (grid.side, 1)] {
    for line in 1..grid.side {
      var length = 0
      for at in 0..grid.side {
        cell = line * across + at * along
        is_outline = puzzle.is_painted(cell) != puzzle.is_painted(cell - across)
        is_wall = is_outline and not puzzle.maze.is_open(cell, cell - across)
        if is_outline { sides += 1 }
        if is_wall { walls += 1 }
        length = if is_wall { length + 1 } else { 0 }
        longest_wall = max(longest_wall, length)
      }
    }
  }

  Outline { percent_walled: 100 * walls / sides, longest_wall }
}

// The percentage of the sides between two of these cells that have a wall.
fn percent_walled(maze: Maze, cells: [Int]) -> Int {
  area = Set.of(cells)
  sides = cells.sum(cell => maze.grid.neighbors(cell).count(other => area.has(other)))
  open = cells.sum(cell => maze.passages(cell).count(other => area.has(other)))
  100 * (sides - open) / sides
}

fn harden_top_half(take design: Design) -> Design {
  for square in 0..board.size() / 2 { design.harden(square, true) }
  design
}

test "the picture winds about as much as the dead ends round it" {
  for picture in Picture.all {
    var design = picture.design()
    design.detail = each(Detail.roomy, Detail.fine)
    puzzle = make(design)
    inside = percent_turning(puzzle.maze, cells_where(puzzle, cell => puzzle.is_painted(cell)))
    outside = percent_turning(puzzle.maze, cells_where(puzzle, cell => not puzzle.is_painted(cell)))
    expect (inside - outside).abs() <= 10
  }
}

// Each ready-made picture, shuffled a few ways.
fn shuffled_pictures(detail: Detail) -> List<Design> {
  var designs = List<Design>()
  for picture in Picture.all {
    for seed in 0..3 {
      var design = picture.design()
      design.detail = detail
      design.seed = seed
      designs.push(design)
    }
  }

  designs
}

test "walls are about as dense in the picture as round it, so it's no lighter or darker" {
  for puzzle in shuffled_pictures(each(Detail.roomy, Detail.fine)).map(make) {
    inside = percent_walled(puzzle.maze, cells_where(puzzle, cell => puzzle.is_painted(cell)))
    outside = percent_walled(puzzle.maze, cells_where(puzzle, cell => not puzzle.is_painted(cell)))
    expect (inside - outside).abs() <= 5
  }
}

// Each opening in the outline is a wrong turn, and the more of those there are, the shorter they
// get. So it has more wall than the rest of the maze, and these limits stop it from gaining any.
test "the outline is broken by openings, which are spread along it" {
  outlines =
    shuffled_pictures(each(Detail.roomy, Detail.fine)).map(design => outline_of(make(design)))
  for outline in outlines { expect outline.percent_walled <= 90 }
  expect outlines.sum(outline => outline.longest_wall) <= 13 * outlines.size
}

test "brushing the outline opens at least a quarter of it" {
  var designs = shuffled_pictures(each(Detail.roomy, Detail.fine))
  for edit design in designs {
    for square in 0..board.size() { design.harden(square, true) }
    expect outline_of(make(design)).percent_walled <= 75
  }
}

test "a brushed area has more corners, more wrong turns and more forks in its dead ends" {
  for picture in Picture.all {
    (plain, brushed) = (make(picture.design()), make(harden_top_half(picture.design())))
    half = plain.maze.grid.size() / 2
    on_route = cells_where(plain, cell => cell < half and plain.maze.is_on_route(cell))
    off_route = cells_where(plain, cell => cell < half and not plain.maze.is_on_route(cell))
    for cells in [on_route, off_route] {
      expect percent_turning(brushed.maze, cells) > percent_turning(plain.maze, cells)
      expect count_forks(brushed.maze, cells) > count_forks(plain.maze, cells)
    }
  }
}

test "brushing leaves the links and approaches where they were" {
  design = Picture.night.design()
  (plain, brushed) = (make(design).detours(), make(harden_top_half(design)).detours())
  expect brushed.approaches == plain.approaches and brushed.links.sorted() == plain.links.sorted()
}
