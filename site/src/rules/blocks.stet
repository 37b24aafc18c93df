// The maze's cells, in blocks of two by two. The route is planned a block at a time, because a path
// can always fill a block and leave it by any other side, which isn't true of single cells.
import ./design { Design, Door, board }
import ./grid { Direction, Grid }

pub data Blocks { grid: Grid, cells: Grid, is_painted: List<Bool>, entrance: Door, exit: Door }

pub fn Blocks.new(design: Design) -> Blocks {
  cells = design.detail.grid()
  grid = Grid { side: cells.side / 2 }
  is_painted = List.filled_by(grid.size(), block => design.is_painted_at(grid, block))
  Blocks { grid, cells, is_painted, entrance: design.entrance, exit: design.exit }
}

// A block in the door's square that touches the outside.
pub fn Blocks.at_door(self, door: Door) -> Int {
  along = door.along * @grid.side / board.side
  match door.edge {
    :up => @grid.at(along, 0)
    :right => @grid.at(@grid.side - 1, along)
    :down => @grid.at(along, @grid.side - 1)
    :left => @grid.at(0, along)
  }
}

// Posts stand in every other row and column, counting in from the nearer edge. The rows and
// columns between them lead everywhere, and are one block wide.
pub fn Blocks.is_post(self, block: Int) -> Bool {
  is_odd_from_edge(@grid.x(block), @grid.side) and is_odd_from_edge(@grid.y(block), @grid.side)
}

fn is_odd_from_edge(position: Int, side: Int) -> Bool {
  min(position, side - 1 - position) % 2 == 1
}

// The two cells along one side of a block.
pub fn Blocks.side(self, block: Int, side: Direction) -> (Int, Int) {
  corner = @cells.at(@grid.x(block) * 2, @grid.y(block) * 2)
  below = corner + @cells.side
  match side {
    :up => (corner, corner + 1)
    :right => (corner + 1, below + 1)
    :down => (below, below + 1)
    :left => (corner, below)
  }
}

pub fn Blocks.direction(self, from: Int, to: Int) -> Direction {
  Direction.all.first_where(direction => @grid.step(from, direction) == to)
    else panic("the blocks aren't neighbors")
}
