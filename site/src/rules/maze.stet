// A maze that has exactly one route, and no cell that can't be reached.
//
// It's kept as a tree. Each cell but the entrance has a passage to its parent, which is the
// neighbor that's one step nearer to the entrance, and there are no other passages.
import ./grid { Grid }

part maze_lemmas

pub data Tree { parents: List<Int>, depths: List<Int> }

pub type Maze { pub readonly grid: Grid, pub readonly route: List<Int>, tree: Tree }
  claim is_sound(@grid, @route, @tree)

// This is the only way to make a Maze, so whatever proposes one needs no proof of its own.
pub fn Maze.of(grid: Grid, take route: List<Int>, take tree: Tree) -> Maze? {
  claim (result is not none) == is_sound(grid, old route, old tree)
  claim if result is some(maze) { maze.grid == grid and maze.route == old route }

  if is_sound(grid, route, tree) { Maze { grid, route, tree } } else { none }
}

fn is_sound(grid: Grid, route: [Int], tree: Tree) -> Bool {
  tree.parents.size == grid.size()
    and tree.depths.size == grid.size()
    and route.size >= 2
    and (route.all(cell => grid.has(cell)))
    and tree.parents[route[0]] == route[0]
    and tree.depths[route[0]] == 0
    and (every cell in 0..grid.size() { cell == route[0] or hangs_from_parent(grid, tree, cell) })
    and (every i in 1..route.size {
      route[i] != route[0] and tree.parents[route[i]] == route[i - 1]
    })
}

fn hangs_from_parent(grid: Grid, tree: Tree, cell: Int) -> Bool {
  parent = tree.parents[cell]
  grid.are_neighbors(cell, parent)
    and 0 < tree.depths[cell] < grid.size()
    and tree.depths[parent] == tree.depths[cell] - 1
}

pub fn Maze.entrance(self) -> Int { @route[0] }

pub fn Maze.exit(self) -> Int { @route[@route.size - 1] }

// The entrance is its own parent.
pub fn Maze.parent(self, cell: Int) -> Int { @tree.parents[cell] }

pub fn Maze.is_on_route(self, cell: Int) -> Bool {
  require @grid.has(cell)
  claim result == @route.has(cell)

  proof route_descends(self)
  @route.get(@tree.depths[cell]) == cell
}

// Whether there's a passage between two cells.
pub fn Maze.is_open(self, a: Int, b: Int) -> Bool {
  claim if result { @grid.are_neighbors(a, b) }

  @grid.has(a) and @grid.has(b) and a != b and (@tree.parents[a] == b or @tree.parents[b] == a)
}

// The cells that are one step from this one, with no wall between.
pub fn Maze.passages(self, cell: Int) -> List<Int> {
  @grid.neighbors(cell).filter(neighbor => @is_open(cell, neighbor))
}

// How many passages lead off the route.
pub fn Maze.count_wrong_turns(self) -> Int {
  @route.sum(cell => @passages(cell).count(other => not @is_on_route(other)))
}

pub fn Maze.count_dead_ends(self) -> Int {
  var count = 0
  for cell in 0..@grid.size() {
    if @passages(cell).size == 1 and not @is_on_route(cell) { count += 1 }
  }

  count
}

// A way goes from cell to cell through passages, and never comes to the same cell twice.
pub spec fn Maze.is_way(self, cells: [Int], from: Int, to: Int) -> Bool {
  cells.size > 0
    and cells[0] == from
    and cells[cells.size - 1] == to
    and (every cell in cells { 0 <= cell < @grid.size() })
    and (every i in 1..cells.size { @is_open(cells[i - 1], cells[i]) })
    and (every j in 0..cells.size {
      every i in 0..j { cells[i] != cells[j] }
    })
}

// Every cell can be reached, since this finds a way to any of them.
pub fn Maze.way_to(self, goal: Int) -> List<Int> {
  require @grid.has(goal)
  claim @is_way(result, @entrance(), goal)
  claim never panics
  claim terminates

  var way = List.filled(@tree.depths[goal] + 1, goal)
  for i in reverse 1..way.size {
    invariant way.size == @tree.depths[goal] + 1 and way[way.size - 1] == goal
    invariant every j in i - 1..way.size { @grid.has(way[j]) and @tree.depths[way[j]] == j }
    invariant every j in i..way.size { @tree.parents[way[j]] == way[j - 1] }

    way[i - 1] = @tree.parents[way[i]]
  }

  way
}

// There's exactly one route from the entrance to the exit.
pub proof fn has_exactly_one_route(maze: Maze, cells: [Int]) {
  claim maze.is_way(cells, maze.entrance(), maze.exit()) == (cells == maze.route)

  // The route is a way. Any other is as deep at each step, so it's as long, and ends the same.
  route_is_a_way(maze)
  if maze.is_way(cells, maze.entrance(), maze.exit()) {
    last = cells.size - 1
    only_descends(maze, cells, maze.exit(), last)
    only_descends(maze, maze.route, maze.exit(), maze.route.size - 1)
    prove every i in 0..cells.size { cells[i] == maze.route[i] } by { joins_route(maze, cells, i) }
  }
}

// Two mazes with the same parents and the same exit have the same passages, and the same route.
pub proof fn parents_decide_a_maze(one: Maze, other: Maze) {
  require one.grid == other.grid and one.exit() == other.exit()
  require every cell in 0..one.grid.size() { one.parent(cell) == other.parent(cell) }
  claim every a: Int {
    every b: Int { one.is_open(a, b) == other.is_open(a, b) }
  }

  claim one.route == other.route

  prove one.entrance() == other.entrance()

  route_is_a_way(one)
  has_exactly_one_route(other, one.route)
}
