// The shelf as the browser has it saved, and the only code that changes it.
import storage
import ./rules/numbered
import ./rules/plan { Plan }
import ./rules/puzzle { Puzzle }
import ./rules/shelf { Kept, Refusal, Shelf }
import ./stored { area }

const prefix = "shelf/"

// A browser has no lock on its storage, so two tabs can take the same number, and the later write
// wins. Each tab has heard of the other's well within this time.
const settling_time = 200ms

var saved = stored.read_list(prefix)
live other_tabs = storage.watch(prefix, on.outside_change: load())

pub live shelf = Shelf.read(@saved)

// Each change starts with this, since a tab that was asleep may have missed another's.
fn load() { @saved = stored.read_list(prefix) }

// Saves the maze at once, and returns its number when no other tab can take that any more.
pub fn keep(puzzle: Puzzle, heading: Str) -> Int {
  kept = Kept { design: puzzle.design, plan: Plan.of(puzzle), heading }
  loop {
    load()
    number = @shelf.number_for(kept.design)
    if not Storage.set_if_unchanged(area, numbered.key(prefix, number), none, kept.write()) {
      fail Refusal.not_stored
    }

    load()
    await sleep(settling_time)
    load()
    is_taken = @shelf.get(number) is some(other) and other.design != kept.design
    if not is_taken { return number }
  }
}
