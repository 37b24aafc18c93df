// The mazes that are ticked, and the booklet that they're bound into.
import ./keeping
import ./printing { Pages }
import ./rules/booklet { Booklet }
import ./rules/puzzle { Puzzle }

var ticks = Set<Int>()
pub var pages = Pages.both

// In order. Another tab may have removed a maze since it was ticked.
live tickable =
  keeping.shelf.entries.filter(entry => entry.kept is not none).map(entry => entry.number)

pub live ticked = @tickable.filter(number => @ticks.has(number))
pub live are_all_ticked = not @ticked.is_empty() and @ticked == @tickable

pub live puzzles = check_all(@ticked)
pub live left_out = @ticked.filter(number => not @puzzles.has(number))

pub live booklet =
  Booklet.of(@ticked.filter(number => @puzzles.has(number)), @pages.has_maze, @pages.has_answer)

fn check_all(numbers: [Int]) -> Map<Int, Puzzle> {
  var found = Map<Int, Puzzle>()
  for number in numbers {
    if keeping.shelf.get(number) is some(kept) and kept.plan.check(kept.design) is some(puzzle) {
      found[number] = puzzle
    }
  }

  found
}

pub fn tick(number: Int, is_ticked: Bool) {
  if is_ticked { @ticks.add(number) } else { @ticks.swap_remove(number) }
}

pub fn tick_all(is_ticked: Bool) {
  @ticks = if is_ticked { Set.of(@tickable) } else { Set() }
}

pub fn choose(chosen: Pages) { @pages = chosen }
