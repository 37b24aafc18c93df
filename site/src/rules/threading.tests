import random
import ./design { Door }
import ./pictures { from_art }
import ./samples { Recipe }

// Checks that the path fills the picture, and returns how many of its cells are outside it.
fn count_strays(design: Design) -> Int {
  var rng = random.new(design.seed)
  cells = thread(design, edit rng).cells()
  grid = design.detail.grid()
  visited = Set.of(cells)
  expect visited.size == cells.size
  for i in 1..cells.size { expect grid.are_neighbors(cells[i - 1], cells[i]) }
  for cell in 0..grid.size() {
    expect visited.has(cell) or not design.is_painted_at(grid, cell)
  }

  cells.count(cell => not design.is_painted_at(grid, cell))
}

fn across_row(art: Str, row: Int) -> Design {
  var design = from_art(art)
  design.place_doors(Door { edge: :left, along: row }, Door { edge: :right, along: row })
  design
}

test "any picture can be threaded between any doors" (recipe: Recipe) {
  _ = count_strays(recipe.design())
}

test "a bar between the doors is only left at the doors" {
  expect count_strays(across_row("##################", 1)) == 4
}

test "a gap on the way is crossed by a link one cell wide" {
  expect count_strays(across_row("#######...########", 1)) == 4 + 3 * 2
}

// No path can fill a cross of single blocks from one end to the other without leaving it.
test "a thin cross is filled with the help of one short link" {
  cross = "........#.........\n##################\n........#........."
  expect count_strays(across_row(cross, 2)) == 4 + 2
}

test "a board that's all paint is only left at the doors" {
  expect count_strays(across_row("##################\n".repeat(18), 9)) == 4
}
