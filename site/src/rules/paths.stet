// The outlines of the SVG paths that the page draws. One unit is one cell of the grid.
import ./grid { Grid }
import ./puzzle { Puzzle }

pub fn walls(puzzle: Puzzle) -> Text {
  grid = puzzle.maze.grid
  var path = ""
  for line in 0..=grid.side {
    // The last line is the far side of the last row or column.
    is_last = line == grid.side
    at = min(line, grid.side - 1)
    across =
      runs(grid.side, x => puzzle.has_wall(grid.at(x, at), if is_last { :down } else { :up }))
    down =
      runs(grid.side, y => puzzle.has_wall(grid.at(at, y), if is_last { :right } else { :left }))
    for (x, length) in across { path.add("M{x} {line}h{length}") }
    for (y, length) in down { path.add("M{line} {y}v{length}") }
  }

  path
}

// The start and the length of each stretch of 0..count where `holds` is true.
fn runs(count: Int, holds: fn(Int) -> Bool) -> List<(Int, Int)> {
  var found = List<(Int, Int)>(), start = 0
  for at in 0..=count {
    if at < count and holds(at) { continue }
    if at > start { found.push((start, at - start)) }
    start = at + 1
  }

  found
}

// A line through the middle of each cell. A round cap makes a single cell a dot.
pub fn line(grid: Grid, cells: [Int]) -> Text {
  first = cells.first() else return ""
  var path = "M{middle(grid, first)}h0"
  for cell in cells[1..] { path.add("L{middle(grid, cell)}") }
  path
}

fn middle(grid: Grid, cell: Int) -> Text { "{grid.x(cell)}.5 {grid.y(cell)}.5" }

// A round cap makes each of these a dot.
pub fn dots(grid: Grid, cells: [Int]) -> Text {
  cells.map(cell => "M{middle(grid, cell)}h0").join("")
}

pub fn squares(grid: Grid, cells: [Int]) -> Text {
  cells.map(cell => "M{grid.x(cell)} {grid.y(cell)}h1v1h-1z").join("")
}
