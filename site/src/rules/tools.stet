// What each drawing tool does to a design.
import ./design { Design, Door, Square, board }

pub table Tool | label: Str | hint: Str {
  paint        | "Paint"    | "Drag to paint a silhouette. Separate pieces are linked up for you."
  erase        | "Erase"    | "Drag to rub paint out. A gap of one square makes a good eye."
  fill         | "Fill"     | "Paint an outline, then press inside it to fill it in."
  harder       | "Harder"   | "Brush along the picture’s edge for the most wrong turns."
  easier       | "Easier"   | "Brush over a harder area to make it ordinary again."
  entrance     | "Entrance" | "Press the frame where the maze should start."
  exit         | "Exit"     | "Press the frame where the maze should end."
}

// Mirroring repeats the work on the other side of the board, except for a door.
pub fn Tool.use(self, edit design: Design, square: Square, is_mirrored: Bool) {
  @use_once(edit design, square)
  if is_mirrored and self != :entrance and self != :exit { @use_once(edit design, mirror(square)) }
}

// A quick pointer skips squares, so this covers those between. Fill only acts where it's pressed.
pub fn Tool.drag(self, edit design: Design, from: Square, to: Square, is_mirrored: Bool) {
  if self == :fill { return }
  for square in line(from, to) { @use(edit design, square, is_mirrored) }
}

// Pressing a door picks it up, whichever tool is in hand.
pub fn Tool.for_press(self, design: Design, square: Square) -> Tool {
  if square == design.entrance.square() { return :entrance }
  if square == design.exit.square() { :exit } else { self }
}

fn Tool.use_once(self, edit design: Design, square: Square) {
  match self {
    :paint => design.paint(square, true)
    :erase => design.paint(square, false)
    :fill => flood(edit design, square)
    :harder => for under in wide_brush(square) { design.harden(under, true) }
    :easier => for under in wide_brush(square) { design.harden(under, false) }
    :entrance => design.place_doors(Door.nearest(square), design.exit)
    :exit => design.place_doors(design.entrance, Door.nearest(square))
  }
}

fn mirror(square: Square) -> Square { board.at(board.side - 1 - board.x(square), board.y(square)) }

// Three squares by three, or fewer at the board's edge.
fn wide_brush(middle: Square) -> List<Square> {
  var squares = List<Square>()
  for y in max(board.y(middle) - 1, 0)..min(board.y(middle) + 2, board.side) {
    for x in max(board.x(middle) - 1, 0)..min(board.x(middle) + 2, board.side) {
      squares.push(board.at(x, y))
    }
  }

  squares
}

fn flood(edit design: Design, start: Square) {
  var pending: List<Int> = [start]
  while pending.pop() is some(square) {
    if board.is_on_rim(square) or design.is_painted(square) { continue }
    design.paint(square, true)
    pending.append(board.neighbors(square))
  }
}

// The squares after `from`, up to `to`. Each shares a side with the one before, so that a stroke is
// one piece and needs no links.
fn line(from: Square, to: Square) -> List<Square> {
  (across, down) = (board.x(to) - board.x(from), board.y(to) - board.y(from))
  var squares = List<Square>(), columns = 0, rows = 0
  for _ in 0..board.distance(from, to) {
    is_behind_across = (2 * columns + 1) * down.abs() < (2 * rows + 1) * across.abs()
    if is_behind_across { columns += 1 } else { rows += 1 }
    squares.push(from + board.at(columns * across.clamp(-1, 1), rows * down.clamp(-1, 1)))
  }

  squares
}
