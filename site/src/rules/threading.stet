// Threads one path from the entrance to the exit, through every cell of the picture.
import random { Rng }
import ./blocks { Blocks }
import ./design { Design }
import ./filling
import ./spine
import ./strand { Strand }

const direct_tries = 4
const tries = 20

// Every path covers the same paint, so the shortest is the one that strays least.
//
// A spine along the frame always works, and the others have to beat it. A link to paint that's off
// the spine goes out and back, so it's two cells wide. The later tries make such paint a stop on
// the spine, whose own links are one cell wide.
pub fn thread(design: Design, edit rng: Rng) -> Strand {
  blocks = Blocks(design)
  var best = filling.fill(blocks, spine.along_frame(blocks), false, edit rng)
    else panic("all paint can be reached from the frame")
  var best_stops = List<Int>()
  for turn in 0..tries {
    var stops = best_stops
    if turn >= direct_tries and rng.choice(best.link_ends) is some(stop) {
      stops = spine.with_stop(blocks, stops, stop)
    }

    line = spine.through_picture(blocks, stops, edit rng) else continue
    filled = filling.fill(blocks, line, turn % 2 == 1, edit rng) else continue
    if filled.strand.cells().size < best.strand.cells().size {
      best = filled
      best_stops = stops
    }
  }

  best.strand
}
