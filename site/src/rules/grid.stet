// The geometry of a square grid. Its cells are numbered row by row, from the top left.

pub table Direction | dx: Int | dy: Int {
  up                | 0       | -1
  right             | 1       | 0
  down              | 0       | 1
  left              | -1      | 0
}

pub table opposite(direction: Direction) -> Direction {
  :up    => :down
  :right => :left
  :down  => :up
  :left  => :right
}

pub data Grid { side: Int } where 1 <= side <= 1000

pub fn Grid.size(self) -> Int { @side * @side }

pub fn Grid.has(self, cell: Int) -> Bool { 0 <= cell < @size() }

pub fn Grid.x(self, cell: Int) -> Int { cell % @side }

pub fn Grid.y(self, cell: Int) -> Int { cell / @side }

pub fn Grid.at(self, x: Int, y: Int) -> Int { y * @side + x }

// Each cell has a column and a row, and no other cell has the same two.
pub proof fn each_cell_has_a_place(grid: Grid, cell: Int) {
  require grid.has(cell)
  claim 0 <= grid.x(cell) < grid.side and 0 <= grid.y(cell) < grid.side
  claim grid.at(grid.x(cell), grid.y(cell)) == cell
}

pub proof fn each_place_has_a_cell(grid: Grid, x: Int, y: Int) {
  require 0 <= x < grid.side and 0 <= y < grid.side
  claim grid.has(grid.at(x, y)) and grid.x(grid.at(x, y)) == x and grid.y(grid.at(x, y)) == y
}

// Whether `other` is the very next cell in that direction. It's spelled out, so that it doesn't
// share a slip in Direction's table.
pub spec fn Grid.is_next(self, cell: Int, direction: Direction, other: Int) -> Bool {
  match direction {
    :up => @x(other) == @x(cell) and @y(other) == @y(cell) - 1
    :right => @y(other) == @y(cell) and @x(other) == @x(cell) + 1
    :down => @x(other) == @x(cell) and @y(other) == @y(cell) + 1
    :left => @y(other) == @y(cell) and @x(other) == @x(cell) - 1
  }
}

// Returns none if the step would leave the grid.
pub fn Grid.step(self, cell: Int, direction: Direction) -> Int? {
  require @has(cell)
  claim (result is none) == @is_on_edge(cell, direction)
  claim if result is some(other) { @has(other) and @is_next(cell, direction, other) }

  (x, y) = (@x(cell) + direction.dx, @y(cell) + direction.dy)
  if 0 <= x < @side and 0 <= y < @side { @at(x, y) } else { none }
}

pub fn Grid.neighbors(self, cell: Int) -> List<Int> {
  require @has(cell)
  claim every other: Int { result.has(other) == @are_neighbors(cell, other) }

  Direction.all.filter_map(direction => @step(cell, direction))
}

// How many steps apart two cells are.
pub fn Grid.distance(self, a: Int, b: Int) -> Int { (@x(a) - @x(b)).abs() + (@y(a) - @y(b)).abs() }

pub fn Grid.are_neighbors(self, a: Int, b: Int) -> Bool {
  // Neighbors share a side. Cells that meet at a corner don't, and a row doesn't wrap round.
  claim result == (@has(a) and @has(b) and any direction: Direction { @is_next(a, direction, b) })

  @has(a) and @has(b) and @distance(a, b) == 1
}

pub fn Grid.is_on_edge(self, cell: Int, edge: Direction) -> Bool {
  match edge {
    :up => @y(cell) == 0
    :right => @x(cell) == @side - 1
    :down => @y(cell) == @side - 1
    :left => @x(cell) == 0
  }
}

pub fn Grid.is_on_rim(self, cell: Int) -> Bool {
  @is_on_edge(cell, :up)
    or @is_on_edge(cell, :right)
    or @is_on_edge(cell, :down)
    or @is_on_edge(cell, :left)
}

// Whether the marked cells fill a square of three by three anywhere. Lines that are one or two
// cells wide never do, unless they run side by side.
pub fn Grid.has_patch(self, is_marked: [Bool]) -> Bool {
  require is_marked.size == @size()

  any top in 0..@side - 2 {
    any left in 0..@side - 2 { @has_patch_at(is_marked, left, top) }
  }
}

pub fn Grid.has_patch_at(self, is_marked: [Bool], left: Int, top: Int) -> Bool {
  require is_marked.size == @size() and 0 <= left < @side - 2 and 0 <= top < @side - 2
  claim never panics

  every y in top..top + 3 {
    every x in left..left + 3 { is_marked[@at(x, y)] }
  }
}

// The cell of a coarser grid that covers this one, when the two are laid over each other.
pub fn Grid.within(self, cell: Int, coarser: Grid) -> Int {
  require @has(cell)
  claim coarser.has(result)

  coarser.at(@x(cell) * coarser.side / @side, @y(cell) * coarser.side / @side)
}
