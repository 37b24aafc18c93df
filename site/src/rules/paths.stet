// The outlines of the SVG paths that the page draws. One unit is one cell of the grid.
import ./grid { Direction, Grid, each_cell_has_a_place, each_place_has_a_cell }
import ./puzzle { Puzzle }

part paths_lemmas

// A stretch of one of the grid's lines. Line 0 is the top edge if it runs across, and otherwise the
// left edge.
data Stroke { is_across: Bool, line: Int, start: Int, end: Int }

spec fn Stroke.is_on(self, grid: Grid) -> Bool {
  0 <= @line <= grid.side and 0 <= @start < @end <= grid.side
}

spec fn is_inked(strokes: [Stroke], line: Int, is_across: Bool, at: Int) -> Bool {
  any stroke in strokes {
    stroke.is_across == is_across and stroke.line == line and stroke.start <= at < stroke.end
  }
}

// Whether a stroke runs along that side of the cell at x and y.
spec fn is_side_inked(strokes: [Stroke], x: Int, y: Int, side: Direction) -> Bool {
  match side {
    :up => is_inked(strokes, y, true, x)
    :down => is_inked(strokes, y + 1, true, x)
    :left => is_inked(strokes, x, false, y)
    :right => is_inked(strokes, x + 1, false, y)
  }
}

pub fn walls(puzzle: Puzzle) -> Text { wall_strokes(puzzle).map(spell).join("") }

fn spell(stroke: Stroke) -> Text {
  length = stroke.end - stroke.start
  if stroke.is_across {
    "M{stroke.start} {stroke.line}h{length}"
  } else {
    "M{stroke.line} {stroke.start}v{length}"
  }
}

fn wall_strokes(puzzle: Puzzle) -> List<Stroke> {
  // There's a line along each side of a cell that has a wall, and along no other.
  spec grid = puzzle.maze.grid
  claim every cell in 0..grid.size() {
    every side: Direction {
      puzzle.has_wall(cell, side) == is_side_inked(result, grid.x(cell), grid.y(cell), side)
    }
  }

  // Nothing is drawn outside the maze.
  claim every stroke in result { stroke.is_on(grid) }

  var strokes = List<Stroke>()
  for line in 0..puzzle.maze.grid.side + 1 {
    // The lines before this one are drawn, and nothing else is.
    invariant every stroke in strokes { stroke.is_on(grid) and stroke.line < line }
    invariant are_lines_drawn(puzzle, strokes, line)

    (across, down) = (strokes_along(puzzle, line, true), strokes_along(puzzle, line, false))
    proof draws_one_more_line(puzzle, strokes, across, down, line)
    strokes.append(across)
    strokes.append(down)
  }

  prove every cell in 0..grid.size() {
    every side: Direction {
      puzzle.has_wall(cell, side) == is_side_inked(strokes, grid.x(cell), grid.y(cell), side)
    }
  } by {
    lines_give_a_cell_its_walls(puzzle, strokes, cell)
  }

  strokes
}

// One stroke for each unbroken stretch of wall on a line of the grid.
fn strokes_along(puzzle: Puzzle, line: Int, is_across: Bool) -> List<Stroke> {
  require 0 <= line <= puzzle.maze.grid.side
  claim every stroke in result { stroke.line == line and stroke.is_across == is_across }
  claim every stroke in result { stroke.is_on(puzzle.maze.grid) }
  claim is_line_drawn(puzzle, result, line, is_across)

  count = puzzle.maze.grid.side
  var strokes = List<Stroke>(), start = 0
  for at in 0..count + 1 {
    // The line is drawn up to `start`, and it's all wall from there to here.
    invariant 0 <= start <= at and (at <= count or start == at)
    invariant every stroke in strokes { stroke.is_on(puzzle.maze.grid) and stroke.end < start }
    invariant every done in 0..min(start, count) {
      is_inked(strokes, line, is_across, done) == is_walled(puzzle, line, is_across, done)
    }

    invariant every passed in start..at { is_walled(puzzle, line, is_across, passed) }

    if at < count and is_walled(puzzle, line, is_across, at) { continue }
    if at > start { strokes.push(Stroke { is_across, line, start, end: at }) }
    start = at + 1
  }

  strokes
}

fn is_walled(puzzle: Puzzle, line: Int, is_across: Bool, at: Int) -> Bool {
  require 0 <= line <= puzzle.maze.grid.side and 0 <= at < puzzle.maze.grid.side
  claim never panics

  grid = puzzle.maze.grid

  // The last line is the far side of the last row or column.
  match (is_across, line == grid.side) {
    (true, false) => puzzle.has_wall(grid.at(at, line), :up)
    (true, true) => puzzle.has_wall(grid.at(at, line - 1), :down)
    (false, false) => puzzle.has_wall(grid.at(line, at), :left)
    (false, true) => puzzle.has_wall(grid.at(line - 1, at), :right)
  }
}

// A line through the middle of each cell. A round cap makes a single cell a dot.
pub fn line(grid: Grid, cells: [Int]) -> Text {
  first = cells.first() else return ""
  var path = "M{middle(grid, first)}h0"
  for cell in cells[1..] { path.add("L{middle(grid, cell)}") }
  path
}

fn middle(grid: Grid, cell: Int) -> Text { "{grid.x(cell)}.5 {grid.y(cell)}.5" }

// A round cap makes each of these a dot.
pub fn dots(grid: Grid, cells: [Int]) -> Text {
  cells.map(cell => "M{middle(grid, cell)}h0").join("")
}

pub fn squares(grid: Grid, cells: [Int]) -> Text {
  cells.map(cell => "M{grid.x(cell)} {grid.y(cell)}h1v1h-1z").join("")
}
