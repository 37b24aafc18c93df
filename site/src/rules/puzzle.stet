// A maze that hides a design's picture. The preview, the game and the printout all draw from one.
import random
import ./dead_ends
import ./design { Design, Door, board }
import ./grid { Direction, Grid }
import ./maze { Maze }
import ./stirring
import ./threading

pub type Puzzle { pub readonly design: Design, pub readonly maze: Maze }
  claim fits(@design, @maze)

// The same design always gives the same puzzle.
pub fn Puzzle.of(design: Design) -> Puzzle? {
  claim (result is none) == design.is_blank()
  claim if result is some(puzzle) { puzzle.design == design }

  if design.is_blank() { return none }
  maze = propose(design) else panic("the maze isn't sound")
  if not fits(design, maze) { panic("the route doesn't fit the design") }
  Puzzle { design, maze }
}

fn propose(design: Design) -> Maze? {
  var rng = random.new(design.seed)
  var strand = threading.thread(design, edit rng)
  stirring.stir(edit strand, design, edit rng)
  route = strand.cells()
  Maze.of(strand.grid, route, dead_ends.grow(design, route, edit rng))
}

fn fits(design: Design, maze: Maze) -> Bool {
  grid = maze.grid
  grid == design.detail.grid()
    and is_at_door(grid, maze.entrance(), design.entrance)
    and is_at_door(grid, maze.exit(), design.exit)
    and (every cell in 0..grid.size() {
      maze.is_on_route(cell) or not design.is_painted_at(grid, cell)
    })
}

fn is_at_door(grid: Grid, cell: Int, door: Door) -> Bool {
  grid.within(cell, board) == door.square() and grid.is_on_edge(cell, door.edge)
}

pub fn Puzzle.is_painted(self, cell: Int) -> Bool {
  require @maze.grid.has(cell)
  claim never panics

  @design.is_painted_at(@maze.grid, cell)
}

// Where the route is outside the picture. An approach joins a door to the picture, and a link joins
// two parts of it.
pub data Detours { approaches: List<Int>, links: List<Int> }

pub fn Puzzle.detours(self) -> Detours {
  // The route is the picture and these detours, and nothing else.
  claim every cell in 0..@maze.grid.size() {
    @maze.route.has(cell)
      == (@is_painted(cell) or result.approaches.has(cell) or result.links.has(cell))
  }

  claim every cell in result.approaches + result.links { not @is_painted(cell) }

  route = @maze.route
  first = route.find_where(cell => @is_painted(cell)) else route.size
  last = route.find_last_where(cell => @is_painted(cell)) else route.size
  var detours = Detours { approaches: [], links: [] }
  for i, cell in route {
    // The detours so far are just the route's unpainted cells so far.
    invariant every stray in detours.approaches { route.has(stray) and not @is_painted(stray) }
    invariant every stray in detours.links { route.has(stray) and not @is_painted(stray) }
    invariant every j in 0..i {
      @is_painted(route[j]) or detours.approaches.has(route[j]) or detours.links.has(route[j])
    }

    if @is_painted(cell) { continue }
    if first < i < last { detours.links.push(cell) } else { detours.approaches.push(cell) }
  }

  detours
}

pub fn Puzzle.has_wall(self, cell: Int, side: Direction) -> Bool {
  require @maze.grid.has(cell)
  claim never panics

  // Between two cells, a wall stands exactly where there's no passage.
  claim every other in 0..@maze.grid.size() {
    if @maze.grid.is_next(cell, side, other) { result == not @maze.is_open(cell, other) }
  }

  // The rim is walled, apart from a gap at each end of the route.
  spec is_way_in = cell == @maze.entrance() and side == @design.entrance.edge
  spec is_way_out = cell == @maze.exit() and side == @design.exit.edge
  claim if @maze.grid.is_on_edge(cell, side) { result == not (is_way_in or is_way_out) }

  match @maze.grid.step(cell, side) {
    some(neighbor) => not @maze.is_open(cell, neighbor)
    none => (cell, side) != (@maze.entrance(), @design.entrance.edge)
      and (cell, side) != (@maze.exit(), @design.exit.edge)
  }
}

// Those two gaps are really there, and each is in the square where its door was put.
pub proof fn has_a_gap_at_each_door(puzzle: Puzzle) {
  spec maze = puzzle.maze
  claim maze.grid == puzzle.design.detail.grid()
  claim maze.entrance() != maze.exit()
  claim is_gap_at(puzzle, maze.entrance(), puzzle.design.entrance)
  claim is_gap_at(puzzle, maze.exit(), puzzle.design.exit)
}

spec fn is_gap_at(puzzle: Puzzle, cell: Int, door: Door) -> Bool {
  grid = puzzle.maze.grid
  0 <= cell < grid.size()
    and grid.within(cell, board) == door.square()
    and grid.is_on_edge(cell, door.edge)
    and not puzzle.has_wall(cell, door.edge)
}
