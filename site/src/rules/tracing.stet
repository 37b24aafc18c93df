// How the tip of a solver's pencil moves.
//
// Only the tip is kept. Its trail is the maze's own way to that cell, so a trail never crosses a
// wall, and going back rubs it out.
import ./grid { Direction, Grid }
import ./maze { Maze }
import ./puzzle { Puzzle }

// The tip looks this many steps ahead, so a finger needn't follow every little bend.
const reach = 5
const hint_length = 12

// The cell within reach that's nearest to where the pointer is.
pub fn toward(maze: Maze, tip: Int, pointer: Int) -> Int {
  var near: List<Int> = [tip], edge: List<Int> = [tip]
  for _ in 0..reach {
    edge = edge.flat_map(cell => maze.passages(cell)).filter(cell => not near.has(cell))
    near.extend(edge)
  }

  near.min_by(cell => squared_distance(maze.grid, cell, pointer)) else tip
}

fn squared_distance(grid: Grid, a: Int, b: Int) -> Int {
  (grid.x(a) - grid.x(b)).pow(2) + (grid.y(a) - grid.y(b)).pow(2)
}

// Goes straight on, as far as a wall, a fork or a door.
pub fn slide(maze: Maze, tip: Int, direction: Direction) -> Int {
  var cell = tip
  while maze.grid.step(cell, direction) is some(ahead) and maze.is_open(cell, ahead) {
    cell = ahead
    if maze.passages(cell).size > 2 or cell == maze.exit() or cell == maze.entrance() { break }
  }

  cell
}

// Leads out of a dead end and on along the route, or just on if the tip is already there.
pub fn hint(maze: Maze, tip: Int) -> Int {
  claim maze.route.has(result)

  right_so_far = maze.way_to(tip).count(cell => maze.is_on_route(cell))
  maze.route[min(right_so_far + hint_length, maze.route.size) - 1]
}

// It's rounded down, so it's only 100 when the whole picture has been traced.
pub fn percent_found(puzzle: Puzzle, trail: [Int]) -> Int {
  100 * trail.count(cell => puzzle.is_painted(cell))
    / puzzle.maze.route.count(cell => puzzle.is_painted(cell))
}
