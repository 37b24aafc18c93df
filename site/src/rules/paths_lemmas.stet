// The steps in the proof that the strokes are the walls.
part of paths

spec fn is_line_drawn(puzzle: Puzzle, strokes: [Stroke], line: Int, is_across: Bool) -> Bool {
  require 0 <= line <= puzzle.maze.grid.side

  every at in 0..puzzle.maze.grid.side {
    is_inked(strokes, line, is_across, at) == is_walled(puzzle, line, is_across, at)
  }
}

spec fn are_lines_drawn(puzzle: Puzzle, strokes: [Stroke], count: Int) -> Bool {
  require count <= puzzle.maze.grid.side + 1

  every line in 0..count {
    is_line_drawn(puzzle, strokes, line, true) and is_line_drawn(puzzle, strokes, line, false)
  }
}

// Strokes on one line make no difference to another.
proof fn draws_one_more_line(
  puzzle: Puzzle,
  earlier: [Stroke],
  across: [Stroke],
  down: [Stroke],
  line: Int,
) {
  require 0 <= line <= puzzle.maze.grid.side
  require every stroke in earlier { stroke.line < line }
  require every stroke in across { stroke.line == line and stroke.is_across }
  require every stroke in down { stroke.line == line and not stroke.is_across }
  require are_lines_drawn(puzzle, earlier, line)
  require is_line_drawn(puzzle, across, line, true) and is_line_drawn(puzzle, down, line, false)
  claim are_lines_drawn(puzzle, earlier + across + down, line + 1)
}

proof fn lines_give_a_cell_its_walls(puzzle: Puzzle, strokes: [Stroke], cell: Int) {
  spec grid = puzzle.maze.grid

  require grid.has(cell) and are_lines_drawn(puzzle, strokes, grid.side + 1)

  claim every side: Direction {
    puzzle.has_wall(cell, side) == is_side_inked(strokes, grid.x(cell), grid.y(cell), side)
  }

  (x, y) = (grid.x(cell), grid.y(cell))
  each_cell_has_a_place(grid, cell)
  walls_are_shared(puzzle, x, y)

  // These are the four lines round the cell.
  prove is_line_drawn(puzzle, strokes, y, true) and is_line_drawn(puzzle, strokes, y + 1, true)
  prove is_line_drawn(puzzle, strokes, x, false) and is_line_drawn(puzzle, strokes, x + 1, false)
}

// A line is drawn from the cells below it or to its right, and those on its other side agree.
proof fn walls_are_shared(puzzle: Puzzle, x: Int, y: Int) {
  spec grid = puzzle.maze.grid

  require 0 <= x < grid.side and 0 <= y < grid.side

  claim puzzle.has_wall(grid.at(x, y), :up) == is_walled(puzzle, y, true, x)
  claim puzzle.has_wall(grid.at(x, y), :down) == is_walled(puzzle, y + 1, true, x)
  claim puzzle.has_wall(grid.at(x, y), :left) == is_walled(puzzle, x, false, y)
  claim puzzle.has_wall(grid.at(x, y), :right) == is_walled(puzzle, x + 1, false, y)

  each_place_has_a_cell(grid, x, y)
  if y + 1 < grid.side { each_place_has_a_cell(grid, x, y + 1) }
  if x + 1 < grid.side { each_place_has_a_cell(grid, x + 1, y) }
}
