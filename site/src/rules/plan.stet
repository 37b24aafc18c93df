// A maze's own passages, as they're saved on the shelf.
//
// A design only gives the same maze for as long as the generator stays the same, and forty fine
// ones take over a second to build. A plan needs no generator, and is checked like any proposal.
import json { Json }
import ./design { Design }
import ./grid { Direction, Grid }
import ./maze { Maze, Tree, parents_decide_a_maze }
import ./puzzle { Proposal, Puzzle }

// `turns` has a letter for each cell, which says which way its parent is.
pub data Plan { turns: Text, exit: Int }
pub Plan is Json

pub fn Plan.of(puzzle: Puzzle) -> Plan {
  claim result.describes(puzzle.maze)

  maze = puzzle.maze
  var turns = ""
  for cell in 0..maze.grid.size() { turns.push(letter_for(maze.grid, maze.parent(cell) - cell)) }
  Plan { turns, exit: maze.exit() }
}

// Returns none if it isn't a maze that keeps the rules for this design.
pub fn Plan.check(self, design: Design) -> Puzzle? {
  claim if result is some(found) { found.design == design and @describes(found.maze) }

  grid = design.detail.grid()
  if @turns.size != grid.size() or not grid.has(@exit) { return none }
  parents = List.filled_by(grid.size(), cell => cell + offset_for(grid, @turns[cell]))
  depths = depths_of(grid, parents)
  Puzzle.of(design, Proposal {
    route: way_to(@exit, parents, depths),
    tree: Tree { parents, depths },
  })
}

spec fn Plan.describes(self, maze: Maze) -> Bool {
  @exit == maze.exit() and @turns.size == maze.grid.size() and every cell in 0..maze.grid.size() {
    maze.parent(cell) == cell + offset_for(maze.grid, @turns[cell])
  }
}

// A plan never comes back as another maze. It has the same passages, and the same route.
pub proof fn comes_back_the_same(kept: Puzzle, found: Puzzle) {
  require Plan.of(kept).check(kept.design) == found
  claim found.design == kept.design and found.maze.route == kept.maze.route
  claim every cell in 0..kept.maze.grid.size() {
    every side: Direction { found.has_wall(cell, side) == kept.has_wall(cell, side) }
  }

  parents_decide_a_maze(kept.maze, found.maze)
}

// The entrance is its own parent.
fn letter_for(grid: Grid, offset: Int) -> u8 {
  if offset == -grid.side { return 'u' }
  if offset == grid.side { return 'd' }
  match offset {
    1 => 'r'
    -1 => 'l'
    else => 'o'
  }
}

fn offset_for(grid: Grid, letter: u8) -> Int {
  match letter {
    'u' => -grid.side
    'd' => grid.side
    'r' => 1
    'l' => -1
    else => 0
  }
}

// A cell that doesn't lead to the entrance is left at 0, which the check refuses.
fn depths_of(grid: Grid, parents: [Int]) -> List<Int> {
  var depths = List.filled(grid.size(), 0)
  var pending = List.filled_by(grid.size(), cell => cell).filter(cell => parents[cell] == cell)
  while pending.pop() is some(cell) {
    for child in [cell - grid.side, cell + 1, cell + grid.side, cell - 1] {
      if parents.get(child) != cell { continue }
      depths[child] = depths[cell] + 1
      pending.push(child)
    }
  }

  depths
}

fn way_to(exit: Int, parents: [Int], depths: [Int]) -> List<Int> {
  claim result.is_empty() or result.last() == exit

  var way = List.filled(depths[exit] + 1, exit)
  for i in reverse 1..way.size { way[i - 1] = parents[way[i]] }
  way
}
