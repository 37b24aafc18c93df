// The last few designs that were replaced on the board. Each is saved as its code, and a newer one
// has a higher number.
import ./code
import ./design { Design }
import ./numbered { Numbered }
import ./pictures { Picture }

const limit = 5

pub data Listed { key number: Int, design: Design }

// Newest first. Those that can't be read are left out, and so are never dropped.
pub fn readable(stored: [Numbered]) -> List<Listed> {
  stored
    .filter_map(item => Listed { number: item.number, design: try code.decode(item.text) })
    .sorted_by(listed => listed.number)
    .reversed()
}

// Whether a design that has been replaced goes to the front of the list.
pub fn goes_first(design: Design, listed: [Listed], is_on_shelf: Bool) -> Bool {
  listed.any(other => other.design == design)
    or not (design.is_blank() or is_on_shelf or is_ready_made(design))
}

// Its doors, its detail and its shuffle don't matter.
fn is_ready_made(design: Design) -> Bool {
  design.hard_squares().is_empty()
    and Picture.all.any(picture => picture.design().painted_squares() == design.painted_squares())
}

// Those that leave the list when this design goes to its front.
pub fn displaced_by(design: Design, listed: [Listed]) -> List<Listed> {
  // No other picture is dropped while there's room for it.
  claim every gone in result {
    listed.has(gone) and (gone.design == design or listed.size >= 5)
  }

  others = listed.filter(other => other.design != design)
  listed.filter(other => other.design == design) + others[min(others.size, limit - 1)..]
}
