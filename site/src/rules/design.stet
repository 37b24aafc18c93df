// What the person has chosen: the picture, the doors, and how hard the maze should be.
import ./grid { Direction, Grid }

// The outer ring of squares is the frame. It holds the doors and takes no paint, so a route can
// always get round the picture.
pub const board = Grid { side: 20 }

pub const seed_count = 65_536

pub type Square = Int where 0 <= it < 400
pub type Seed = Int where 0 <= it < seed_count

// A door is in a square of the frame, but not in a corner.
pub data Door { edge: Direction, along: Int } where 1 <= along <= 18

pub fn Door.square(self) -> Square {
  claim board.is_on_edge(result, @edge)
  claim @along == if @edge is :up | :down { board.x(result) } else { board.y(result) }

  last = board.side - 1
  match @edge {
    :up => board.at(@along, 0)
    :right => board.at(last, @along)
    :down => board.at(@along, last)
    :left => board.at(0, @along)
  }
}

// The place for a door that's nearest to a square.
pub fn Door.nearest(square: Square) -> Door {
  (x, y) = (board.x(square), board.y(square))
  last = board.side - 1
  (column, row) = (x.clamp(1, last - 1), y.clamp(1, last - 1))
  gap = min(min(x, last - x), min(y, last - y))
  if gap == x { return Door { edge: :left, along: row } }
  if gap == last - x { return Door { edge: :right, along: row } }
  Door { edge: if gap == y { :up } else { :down }, along: column }
}

// How finely the maze divides each square of the board.
pub table Detail | cells_per_square: Int | label: Str {
  roomy          | 2                     | "Roomy"
  fine           | 4                     | "Fine"
}

pub fn Detail.grid(self) -> Grid { Grid { side: board.side * @cells_per_square } }

// A square is made of just the cells that lie under it, which are two by two, or four by four.
pub proof fn cells_lie_under_their_square(detail: Detail, cell: Int, square: Square) {
  require detail.grid().has(cell)

  spec grid = detail.grid()
  spec span = detail.cells_per_square
  claim (grid.within(cell, board) == square)
    == (0 <= grid.x(cell) - board.x(square) * span < span
      and 0 <= grid.y(cell) - board.y(square) * span < span)
}

pub type Design {
  painted: List<Bool> = List.filled(400, false),
  hard: List<Bool> = List.filled(400, false),
  pub readonly entrance: Door = Door { edge: :left, along: 3 },
  pub readonly exit: Door = Door { edge: :right, along: 16 },
  pub detail: Detail = :roomy,
  pub seed: Seed = 0,
}
  claim @painted.size == board.size() and @hard.size == board.size()
  claim every square in 0..board.size() { not (@painted[square] and board.is_on_rim(square)) }
  claim @entrance.square() != @exit.square()

pub fn Design.new() -> Design { Design {} }

pub fn Design.is_painted(self, square: Square) -> Bool { @painted[square] }

pub fn Design.is_blank(self) -> Bool {
  claim result == every square in 0..board.size() { not @is_painted(square) }

  not @painted.has(true)
}

// The board draws these.
pub fn Design.painted_squares(self) -> List<Int> {
  claim every square: Int {
    result.has(square) == (board.has(square) and @is_painted(square))
  }

  squares_marked(@painted)
}

pub fn Design.hard_squares(self) -> List<Int> { squares_marked(@hard) }

fn squares_marked(marks: [Bool]) -> List<Int> {
  List.filled_by(marks.size, square => square).filter(square => marks[square])
}

// These two take a cell of any finer grid that's laid over the board.
pub fn Design.is_painted_at(self, grid: Grid, cell: Int) -> Bool {
  require grid.has(cell)
  claim result == @is_painted(grid.within(cell, board))

  @painted[grid.within(cell, board)]
}

pub fn Design.is_hard_at(self, grid: Grid, cell: Int) -> Bool { @hard[grid.within(cell, board)] }

pub fn Design.paint(edit self, square: Square, is_painted: Bool) {
  claim @is_painted(square) == (is_painted and not board.is_on_rim(square))
  claim every other: Square {
    other == square or @is_painted(other) == old @is_painted(other)
  }

  if not board.is_on_rim(square) { @painted[square] = is_painted }
}

pub fn Design.harden(edit self, square: Square, is_hard: Bool) { @hard[square] = is_hard }

// Does nothing if the two doors would be in the same place.
pub fn Design.place_doors(edit self, entrance: Door, exit: Door) {
  if entrance.square() == exit.square() { return }
  @entrance = entrance
  @exit = exit
}
