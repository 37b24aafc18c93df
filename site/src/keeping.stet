// The shelf as the browser has it saved, and the only code that changes it.
import storage
import ./rules/design { Design }
import ./rules/numbered
import ./rules/plan { Plan }
import ./rules/puzzle { Puzzle }
import ./rules/shelf { Kept, Refusal, Shelf }
import ./stored { area }

const prefix = "shelf/"

// Each number that has been given out has an empty text here, which outlasts its maze.
const used_prefix = "used/"

// A browser has no lock on its storage, so two tabs can take the same number, and the later write
// wins. A tab usually hears of another's write within this time, but on a badly overloaded machine
// it may not, and one of the two mazes is then lost.
const settling_time = 200ms

var saved = stored.read_list(prefix)
var used = stored.read_list(used_prefix)
live other_tabs = storage.watch(prefix, on.outside_change: load())

pub live shelf = Shelf.read(@saved, @used)

// Each change starts with this, since a tab that was asleep may have missed another's.
fn load() {
  @saved = stored.read_list(prefix)
  @used = stored.read_list(used_prefix)
}

pub fn has(design: Design) -> Bool {
  load()
  @shelf.number_of(design) is not none
}

// Saves the maze at once, and returns its number after `settling_time`. If it has heard by then
// that another tab took that number, it tries again with the next.
pub fn keep(puzzle: Puzzle, heading: Str) -> Int {
  kept = Kept { design: puzzle.design, plan: Plan.of(puzzle), heading }
  loop {
    load()
    number = @shelf.number_for(kept.design)
    if not Storage.set_if_unchanged(area, numbered.key(prefix, number), none, kept.write()) {
      fail Refusal.not_stored
    }

    // If this can be stored now, Remove will work however full the storage gets.
    _ = mark_used(number)
    load()
    await sleep(settling_time)
    load()
    is_taken = @shelf.get(number) is some(other) and other.design != kept.design
    if not is_taken { return number }
  }
}

// These two return false if the browser won't store the change. A maze that has gone stays gone.
pub fn set_heading(number: Int, heading: Str) -> Bool {
  load()
  kept = @shelf.get(number) else return true
  save(number, Kept { ..kept, heading }.write())
}

pub fn remove(number: Int) -> Bool { mark_used(number) and save(number, none) }

fn mark_used(number: Int) -> Bool {
  key = numbered.key(used_prefix, number)
  Storage.get(area, key) is not none or Storage.set(area, key, "")
}

fn save(number: Int, text: Str?) -> Bool {
  is_stored = Storage.set(area, numbered.key(prefix, number), text)
  load()
  is_stored
}
