// Threads one path from the entrance to the exit, through every cell of the picture.
import random { Rng }
import ./blocks { Blocks }
import ./design { Design }
import ./filling
import ./spine
import ./strand { Strand }

const direct_tries = 4
const usual_tries = 20

// Every path covers the same paint, so the shortest is the one that strays least.
//
// Now and then its links run side by side, in a patch that would look like part of the picture.
// A second search then counts a patch as worse than any length.
pub fn thread(design: Design, edit rng: Rng, tries: Int = usual_tries) -> Strand {
  shortest = search(design, tries, edit rng, strand => strand.cells().size)
  if not has_patch(design, shortest) { return shortest }
  thinnest = search(
    design,
    tries,
    edit rng,
    strand => strand.cells().size + if has_patch(design, strand) { strand.grid.size() } else { 0 },
  )
  if has_patch(design, thinnest) { between_posts(design, edit rng) } else { thinnest }
}

// This strays further than a search does, but can't make a patch. A patch lies across two blocks by
// two, and one of those is always a post, which the path only enters if it's painted.
fn between_posts(design: Design, edit rng: Rng) -> Strand {
  blocks = Blocks(design)
  line = spine.along_frame(blocks)

  // Doors that are side by side can have only posts in front of them. The other lane leads round.
  for takes_second_lane in [false, true] {
    if filling.fill(blocks, line, takes_second_lane, edit rng, avoids_posts: true) is some(filled) {
      return filled.strand
    }
  }

  panic("all paint can be reached between the posts")
}

fn has_patch(design: Design, strand: Strand) -> Bool {
  grid = strand.grid
  grid.has_patch(
    List.filled_by(grid.size(), cell => strand.has(cell) and not design.is_painted_at(grid, cell))
  )
}

// A spine along the frame always works, and the others have to beat it. A link to paint that's off
// the spine goes out and back, so it's two cells wide. The later tries make such paint a stop on
// the spine, whose own links are one cell wide.
fn search(design: Design, tries: Int, edit rng: Rng, cost: fn(Strand) -> Int) -> Strand {
  blocks = Blocks(design)
  var best = filling.fill(blocks, spine.along_frame(blocks), false, edit rng)
    else panic("all paint can be reached from the frame")
  var best_stops = List<Int>(), best_cost = cost(best.strand)
  for turn in 0..tries {
    var stops = best_stops
    if turn >= direct_tries and rng.choice(best.link_ends) is some(stop) {
      stops = spine.with_stop(blocks, stops, stop)
    }

    line = spine.through_picture(blocks, stops, edit rng) else continue
    filled = filling.fill(blocks, line, turn % 2 == 1, edit rng) else continue
    filled_cost = cost(filled.strand)
    if filled_cost < best_cost {
      best = filled
      best_cost = filled_cost
      best_stops = stops
    }
  }

  best.strand
}
