// The mazes that have been kept, and the number that the next one gets.
import json { Json }
import ./code
import ./design { Design }
import ./numbered { Numbered }
import ./plan { Plan }

pub const capacity = 40

// `heading` is as it was typed, so it may be blank.
pub data Kept { design: Design, plan: Plan, heading: Text }

// `kept` is none if it can't be read. It still has its place, since a later page may read it.
pub data Entry { key number: Int, kept: Kept? }

data Saved { design: Text, plan: Plan, heading: Text }
Saved is Json { is_saved = true }

pub fn Kept.write(self) -> Text {
  json.encode(Saved { design: code.encode(@design), plan: @plan, heading: @heading })
}

pub fn Kept.read(text: Str) -> Kept? {
  saved = try json.try_decode<Saved>(text)
  Kept { design: try code.decode(saved.design), plan: saved.plan, heading: saved.heading }
}

pub type Shelf { pub readonly entries: List<Entry>, last_number: Int }
  claim every i in 1..@entries.size { @entries[i - 1].number <= @entries[i].number }

// `used` has every number that has been given out, whether or not its maze has been removed.
pub fn Shelf.read(stored: [Numbered], used: [Numbered]) -> Shelf {
  // Whether or not it can be read, whatever is stored is listed, and nothing else is.
  claim is_permutation(result.entries, stored.map(item => Entry {
    number: item.number,
    kept: Kept.read(item.text),
  }))

  entries = stored.map(item => Entry { number: item.number, kept: Kept.read(item.text) })
  Shelf {
    entries: entries.sorted_by(entry => entry.number),
    last_number: max(numbered.highest(stored), numbered.highest(used)),
  }
}

pub fn Shelf.get(self, number: Int) -> Kept? {
  (try @entries.first_where(entry => entry.number == number)).kept
}

pub fn Shelf.number_of(self, design: Design) -> Int? {
  @entries.first_where(entry => entry.kept?.design == design)?.number
}

pub type Refusal = blank | no_maze | already_there(Int) | full | not_stored

// The number that this design would be kept under.
pub fn Shelf.number_for(self, design: Design) -> Int {
  spec is_there = any entry in @entries { entry.kept is some(kept) and kept.design == design }
  claim fails == (is_there or @entries.size >= 40)

  if @number_of(design) is some(number) { fail Refusal.already_there(number) }
  if @entries.size >= capacity { fail Refusal.full }
  @last_number + 1
}

// A new maze never takes the number of one that's on the shelf, that can't be read, or that has
// gone.
pub proof fn a_number_is_never_used_again(stored: [Numbered], used: [Numbered], design: Design) {
  given = some(Shelf.read(stored, used).number_for(design)) catch _ { none }
  claim if given is some(number) {
    number >= 1 and every item in stored + used { item.number < number }
  }
}
