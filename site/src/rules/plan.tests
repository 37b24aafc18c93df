import ./pictures { Picture }
import ./puzzle { make }
import ./samples { Recipe }

test "a plan gives back the very maze that it was made from" (recipe: Recipe) {
  made = make(recipe.design())
  expect Plan.of(made).check(made.design) == made
}

test "a plan isn't taken for another picture's, or another detail's" {
  var design = Picture.cat.design()
  plan = Plan.of(make(design))
  expect plan.check(Picture.fish.design()) is none
  design.detail = :fine
  expect plan.check(design) is none
}

test "a plan that's cut short, or whose exit is elsewhere, is refused" {
  design = Picture.cat.design()
  plan = Plan.of(make(design))
  expect Plan { ..plan, turns: plan.turns.first_bytes(1599) }.check(design) is none
  expect Plan { ..plan, exit: each(-1, 0, 1600) }.check(design) is none
}

// Among these are loops, steps off the grid, and a second entrance.
test "a plan with a wrong letter is refused, unless that moves a dead end" (at: u16, letter: u8) {
  made = make(Picture.cat.design())
  (plan, cell) = (Plan.of(made), Int(at) % 1600)
  turns = plan.turns[..cell] + "urdlo?"[letter % 6..letter % 6 + 1] + plan.turns[cell + 1..]
  if Plan { ..plan, turns }.check(made.design) is some(other) {
    expect other.maze.route == made.maze.route
  }
}

// The mazes on people's shelves depend on these letters.
test "a plan is spelled as it always was" {
  plan = Plan.of(make(Picture.cat.design()))
  expect plan.turns.starts_with("dlrrddlllllddllllllrrdlrrrdllllrrrrrdlrd") and plan.exit == 1399
  expect plan.turns.size == 1600 and plan.turns.bytes.count(letter => letter == 'o') == 1
}
