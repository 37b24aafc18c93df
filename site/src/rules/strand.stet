// A path through a grid, linked in both directions so that it's quick to reshape.
import ./grid { Direction, Grid }

pub type Strand {
  pub readonly grid: Grid,
  first: Int,
  pub readonly next: List<Int?>,
  previous: List<Int?>,
}

pub fn Strand.new(grid: Grid, cells: [Int]) -> Strand {
  var strand = Strand {
    grid,
    first: cells[0],
    next: List.filled(grid.size(), none),
    previous: List.filled(grid.size(), none),
  }

  for i in 1..cells.size { strand.join(cells[i - 1], cells[i]) }
  strand
}

pub fn Strand.has(self, cell: Int) -> Bool {
  @next[cell] is not none or @previous[cell] is not none
}

pub fn Strand.are_joined(self, a: Int, b: Int) -> Bool { @next[a] == b or @next[b] == a }

pub fn Strand.cells(self) -> List<Int> {
  var cells: List<Int> = [@first], cell = @first
  while @next[cell] is some(following) {
    cells.push(following)
    cell = following
  }

  cells
}

// Pushes the step between two joined cells sideways, so that it takes in the two free cells there.
//
//     a → b     becomes     a   b
//                           ↓   ↑
//     ·   ·                 · → ·
pub fn Strand.bulge(edit self, a: Int, b: Int, toward: Direction) {
  (from, to) = if @next[a] == b { (a, b) } else { (b, a) }
  shift = @grid.at(toward.dx, toward.dy)
  @join(from, from + shift)
  @join(from + shift, to + shift)
  @join(to + shift, to)
}

// Swaps where two cells lead. If their steps run side by side in opposite directions, that cuts a
// loop off the strand, or splices one back in.
//
//     a → ·     becomes     a   ·
//                           ↓   ↑
//     · ← b                 ·   b
pub fn Strand.cross(edit self, a: Int, b: Int) {
  (some(after_a), some(after_b)) = (@next[a], @next[b]) else panic("the strand ends there")
  @join(a, after_b)
  @join(b, after_a)
}

pub fn Strand.turns_at(self, cell: Int) -> Bool {
  (some(before), some(after)) = (@previous[cell], @next[cell]) else return false
  after - cell != cell - before
}

fn Strand.join(edit self, from: Int, to: Int) {
  @next[from] = to
  @previous[to] = from
}
