import ./maze { small_maze }
import ./pictures { Picture }
import ./puzzle { make }
import ./samples { Recipe }

test "the tip follows the pointer round bends, but only so far" {
  expect toward(small_maze(), 0, 7) == 7
  maze = make(Picture.cat.design()).maze
  expect maze.way_to(toward(maze, maze.entrance(), maze.exit())).size <= 6
}

test "a slide stops at a wall or a fork" {
  maze = small_maze()
  expect slide(maze, 0, :down) == 0
  expect slide(maze, 0, :right) == 1
  expect slide(maze, 3, :right) == 4
  expect slide(maze, 4, :right) == 5
}

test "a hint from a dead end goes twelve cells past the wrong turn" {
  maze = make(Picture.cat.design()).maze
  for i, cell in maze.route {
    for other in maze.passages(cell).filter(other => not maze.route.has(other)) {
      expect hint(maze, other) == (maze.route.get(i + 12) else maze.exit())
    }
  }
}

test "the picture is 100% found at its last cell, and not before" (recipe: Recipe) {
  puzzle = make(recipe.design())
  route = puzzle.maze.route
  last = try route.find_last_where(cell => puzzle.is_painted(cell))
  expect percent_found(puzzle, route[..1]) == 0
  expect percent_found(puzzle, route[..last]) < 100
  expect percent_found(puzzle, route[..last + 1]) == 100
}
