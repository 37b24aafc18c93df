// The mazes that are ticked, and the booklet that they're bound into.
import storage
import ./keeping
import ./printing { Pages }
import ./rules/booklet { sheets_for }
import ./rules/design { Design }
import ./rules/plan { Plan }

var ticks = Set<Int>()
pub var pages = Pages.both

live saved_two_sided = storage.slot("two-sided", false)
pub live is_two_sided = @saved_two_sided.value

// The headings are left out, so that typing one doesn't check all the mazes again.
data Tickable { number: Int, design: Design, plan: Plan }

live tickable = keeping.shelf.entries.filter_map(entry => {
  kept = try entry.kept
  Tickable { number: entry.number, design: kept.design, plan: kept.plan }
})

live numbers = @tickable.map(maze => maze.number)

// Another tab may have removed a maze since it was ticked.
pub live ticked = @numbers.filter(number => @ticks.has(number))
pub live are_all_ticked = not @ticked.is_empty() and @ticked == @numbers

// Those that pass their check. It's only worked out once something is ticked, and not at each tick.
pub live puzzles = Map.of(
  @tickable.filter_map(maze => (maze.number, try maze.plan.check(maze.design))),
  pair => pair,
)

pub live left_out = @ticked.filter(number => not @puzzles.has(number))

pub live booklet = @pages.booklet_of(@ticked.filter(number => @puzzles.has(number)))
pub live sides = @booklet.sides(@is_two_sided)
pub live sheets = sheets_for(@sides, @is_two_sided)

pub fn tick(number: Int, is_ticked: Bool) {
  if is_ticked { @ticks.add(number) } else { @ticks.swap_remove(number) }
}

pub fn tick_all(is_ticked: Bool) {
  @ticks = if is_ticked { Set.of(@numbers) } else { Set() }
}

pub fn choose(chosen: Pages) { @pages = chosen }

pub fn set_two_sided(is_on: Bool) { @saved_two_sided.set(is_on) }
