// Stirs the route inside the picture.
//
// A freshly threaded route runs in straight pairs of lanes, which would give the picture away. Each
// stir cuts a small loop off it and splices that back in somewhere else, so it still visits the
// same cells. Only steps within the paint are touched, which leaves the links and approaches as
// they were.
import random { Rng }
import ./design { Design }
import ./strand { Strand }
import ./texture { textures }

const stirs_per_cell = 20
const longest_loop = 30

pub fn stir(edit strand: Strand, design: Design, edit rng: Rng) {
  is_painted = List.filled_by(strand.grid.size(), cell => design.is_painted_at(strand.grid, cell))
  texture = textures(design)
  cells = strand.cells().filter(cell => is_painted[cell])
  for _ in 0..cells.size * stirs_per_cell {
    cell = cells[rng.below(cells.size)]
    other = rng.choice(oncoming(strand, is_painted, cell)) else continue
    cut_off = stretch(strand, cell, other) else continue
    strand.cross(cell, other)
    splice(edit strand, is_painted, cut_off, texture[cell].route_corner_odds, edit rng)
  }
}

// The cells whose steps pass this cell's step the other way, where both steps are within the paint.
fn oncoming(strand: Strand, is_painted: [Bool], cell: Int) -> List<Int> {
  var found = List<Int>()
  ahead = strand.next[cell] else return found
  if not is_painted[cell] or not is_painted[ahead] { return found }

  // The frame takes no paint, so these are never off the grid.
  sideways = if (ahead - cell).abs() == 1 { strand.grid.side } else { 1 }
  for shift in [sideways, -sideways] {
    (other, beside) = (ahead + shift, cell + shift)
    if is_painted[other] and is_painted[beside] and strand.next[other] == beside {
      found.push(other)
    }
  }

  found
}

// The cells that follow `from`, up to and including `to`, if that comes soon enough.
fn stretch(strand: Strand, from: Int, to: Int) -> List<Int>? {
  var cells = List<Int>(), cell = from
  while cell != to {
    if cells.size == longest_loop { return none }
    cell = try strand.next[cell]
    cells.push(cell)
  }

  cells
}

fn splice(
  edit strand: Strand,
  is_painted: [Bool],
  cut_off: [Int],
  corner_odds: F64,
  edit rng: Rng,
) {
  var places = List<(Int, Int)>(), weights = List<F64>()
  for cell in cut_off {
    for other in oncoming(strand, is_painted, cell) {
      if cut_off.has(other) { continue }
      places.push((cell, other))
      weights.push(corner_odds.pow(F64(corners_added(edit strand, cell, other))))
    }
  }

  (cell, other) = places[rng.weighted(weights) else panic("a loop fits back where it was cut")]
  strand.cross(cell, other)
}

// Tries a crossing, and undoes it.
fn corners_added(edit strand: Strand, a: Int, b: Int) -> Int {
  touched = [a, b, strand.next[a] else a, strand.next[b] else b]
  before = touched.count(cell => strand.turns_at(cell))
  strand.cross(a, b)
  after = touched.count(cell => strand.turns_at(cell))
  strand.cross(a, b)
  after - before
}
