// A maze that hides a design's picture. The preview, the game and the printout all draw from one.
import random
import ./dead_ends
import ./design { Design, Door, board }
import ./grid { Direction, Grid }
import ./maze { Maze, Tree }
import ./stirring
import ./threading

pub type Puzzle { pub readonly design: Design, pub readonly maze: Maze }
  claim fits(@design, @maze)

// A maze that hasn't been checked yet.
pub data Proposal { route: List<Int>, tree: Tree }

// This is the only way to make a Puzzle. It returns none if the proposal breaks a rule.
pub fn Puzzle.of(design: Design, proposal: Proposal) -> Puzzle? {
  claim if result is some(puzzle) {
    puzzle.design == design and puzzle.maze.route == proposal.route
  }

  // However bad a proposal is, it's only refused.
  claim never panics

  maze = try Maze.of(design.detail.grid(), proposal.route, proposal.tree)
  if fits(design, maze) { Puzzle { design, maze } } else { none }
}

// The same design always gives the same proposal.
pub fn propose(design: Design) -> Proposal {
  var rng = random.new(design.seed)
  var strand = threading.thread(design, edit rng)
  stirring.stir(edit strand, design, edit rng)
  route = strand.cells()
  tree = dead_ends.grow(design, route, edit rng)
  Proposal { route, tree }
}

fn fits(design: Design, maze: Maze) -> Bool {
  grid = maze.grid
  not design.is_blank()
    and grid == design.detail.grid()
    and is_at_door(grid, maze.entrance(), design.entrance)
    and is_at_door(grid, maze.exit(), design.exit)
    and (every cell in 0..grid.size() {
      maze.is_on_route(cell) or not design.is_painted_at(grid, cell)
    })
    and not grid.has_patch(strays(design, maze))
}

// Marks the cells where the route is outside the picture.
fn strays(design: Design, maze: Maze) -> List<Bool> {
  claim result.size == maze.grid.size()
  claim every cell, is_stray in result {
    is_stray == (maze.route.has(cell) and not design.is_painted_at(maze.grid, cell))
  }

  grid = maze.grid
  List.filled_by(
    grid.size(),
    cell => maze.is_on_route(cell) and not design.is_painted_at(grid, cell),
  )
}

fn is_at_door(grid: Grid, cell: Int, door: Door) -> Bool {
  grid.within(cell, board) == door.square() and grid.is_on_edge(cell, door.edge)
}

pub fn Puzzle.is_painted(self, cell: Int) -> Bool {
  require @maze.grid.has(cell)
  claim never panics

  @design.is_painted_at(@maze.grid, cell)
}

// Where the route is outside the picture. An approach joins a door to the picture, and a link joins
// two parts of it.
pub data Detours { approaches: List<Int>, links: List<Int> }

pub fn Puzzle.detours(self) -> Detours {
  // The route is the picture and these detours, and nothing else.
  claim every cell in 0..@maze.grid.size() {
    @maze.route.has(cell)
      == (@is_painted(cell) or result.approaches.has(cell) or result.links.has(cell))
  }

  claim every cell in result.approaches + result.links { not @is_painted(cell) }

  // A link has paint both before and after it on the route, and an approach doesn't.
  claim every cell in result.links {
    any i in 0..@maze.route.size { @maze.route[i] == cell and @is_between_paint(i) }
  }

  claim every cell in result.approaches {
    any i in 0..@maze.route.size { @maze.route[i] == cell and not @is_between_paint(i) }
  }

  route = @maze.route
  first = route.find_where(cell => @is_painted(cell)) else route.size
  last = route.find_last_where(cell => @is_painted(cell)) else route.size
  prove every i, cell in route {
    if @is_painted(cell) { first <= i <= last }
  }

  var detours = Detours { approaches: [], links: [] }
  for i, cell in route {
    // The detours so far are just the route's unpainted cells so far.
    invariant every stray in detours.approaches { route.has(stray) and not @is_painted(stray) }
    invariant every stray in detours.links { route.has(stray) and not @is_painted(stray) }
    invariant every j in 0..i {
      @is_painted(route[j]) or detours.approaches.has(route[j]) or detours.links.has(route[j])
    }

    // Each has gone in the right list.
    invariant every stray in detours.links {
      any j in 0..route.size { route[j] == stray and @is_between_paint(j) }
    }

    invariant every stray in detours.approaches {
      any j in 0..route.size { route[j] == stray and not @is_between_paint(j) }
    }

    if @is_painted(cell) { continue }
    if first < i < last { detours.links.push(cell) } else { detours.approaches.push(cell) }
  }

  detours
}

spec fn Puzzle.is_between_paint(self, i: Int) -> Bool {
  (any before, cell in @maze.route { before < i and @is_painted(cell) })
    and (any after, cell in @maze.route { after > i and @is_painted(cell) })
}

// Detours are thin: of any three cells by three, at least one is painted or off the route.
pub proof fn detours_are_thin(puzzle: Puzzle, left: Int, top: Int) {
  spec grid = puzzle.maze.grid

  require 0 <= left and left + 3 <= grid.side and 0 <= top and top + 3 <= grid.side

  claim any y in top..top + 3 {
    any x in left..left + 3 {
      puzzle.is_painted(grid.at(x, y)) or not puzzle.maze.route.has(grid.at(x, y))
    }
  }

  marks = strays(puzzle.design, puzzle.maze)
  prove not grid.has_patch(marks)
  prove not grid.has_patch_at(marks, left, top)
}

pub fn Puzzle.has_wall(self, cell: Int, side: Direction) -> Bool {
  require @maze.grid.has(cell)
  claim never panics

  // Between two cells, a wall stands exactly where there's no passage.
  claim every other in 0..@maze.grid.size() {
    if @maze.grid.is_next(cell, side, other) { result == not @maze.is_open(cell, other) }
  }

  // The rim is walled, apart from a gap at each end of the route.
  spec is_way_in = cell == @maze.entrance() and side == @design.entrance.edge
  spec is_way_out = cell == @maze.exit() and side == @design.exit.edge
  claim if @maze.grid.is_on_edge(cell, side) { result == not (is_way_in or is_way_out) }

  match @maze.grid.step(cell, side) {
    some(neighbor) => not @maze.is_open(cell, neighbor)
    none => (cell, side) != (@maze.entrance(), @design.entrance.edge)
      and (cell, side) != (@maze.exit(), @design.exit.edge)
  }
}

// Those two gaps are really there, and each is in the square where its door was put.
pub proof fn has_a_gap_at_each_door(puzzle: Puzzle) {
  spec maze = puzzle.maze
  claim maze.grid == puzzle.design.detail.grid()
  claim maze.entrance() != maze.exit()
  claim is_gap_at(puzzle, maze.entrance(), puzzle.design.entrance)
  claim is_gap_at(puzzle, maze.exit(), puzzle.design.exit)
}

spec fn is_gap_at(puzzle: Puzzle, cell: Int, door: Door) -> Bool {
  grid = puzzle.maze.grid
  0 <= cell < grid.size()
    and grid.within(cell, board) == door.square()
    and grid.is_on_edge(cell, door.edge)
    and not puzzle.has_wall(cell, door.edge)
}
