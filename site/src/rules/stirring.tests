import random
import ./samples { Recipe }
import ./threading

test "stirring keeps the same cells, and every step that isn't within the paint" (recipe: Recipe) {
  design = recipe.design()
  var rng = random.new(design.seed)
  before = threading.thread(design, edit rng)
  var after = copy before
  stir(edit after, design, edit rng)
  expect after.cells().sorted() == before.cells().sorted()
  for cell in before.cells() {
    if not design.is_painted_at(before.grid, cell) {
      expect after.next[cell] == before.next[cell]
      expect after.turns_at(cell) == before.turns_at(cell)
    }
  }
}
