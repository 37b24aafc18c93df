import random
import ./design { Detail, Door, board }
import ./grid { Direction }
import ./pictures { Picture, from_art }
import ./samples { Pattern, Recipe }

// Checks that the path fills the picture, and is never three cells wide outside it. Returns how
// many of its cells are outside.
fn count_strays(design: Design, tries: Int = usual_tries) -> Int {
  var rng = random.new(design.seed)
  cells = thread(design, edit rng, tries: tries).cells()
  grid = design.detail.grid()
  visited = Set.of(cells)
  expect visited.size == cells.size
  for i in 1..cells.size { expect grid.are_neighbors(cells[i - 1], cells[i]) }
  for cell in 0..grid.size() {
    expect visited.has(cell) or not design.is_painted_at(grid, cell)
  }

  strays = Set.of(
    cells
      .filter(cell => not design.is_painted_at(grid, cell))
      .map(cell => (grid.x(cell), grid.y(cell)))
  )
  for (x, y) in strays {
    expect any i in 0..9 { not strays.has((x + i % 3, y + i / 3)) }
  }

  strays.size
}

fn across_row(art: Str, row: Int) -> Design {
  var design = from_art(art)
  design.place_doors(Door { edge: :left, along: row }, Door { edge: :right, along: row })
  design
}

// How many unpainted squares it takes to join up the paint and the doors, going each time to
// whatever is nearest. That counts the doors' own two.
fn squares_to_bridge(design: Design) -> Int {
  var apart = design.painted_squares() + [design.exit.square()], total = 2
  var gaps = apart.map(square => board.distance(square, design.entrance.square()) - 1)
  while gaps.min() is some(gap) and gaps.find(gap) is some(nearest) {
    total += gaps.swap_remove(nearest)
    joined = apart.swap_remove(nearest)
    for i, square in apart { gaps[i] = min(gaps[i], board.distance(square, joined) - 1) }
  }

  total
}

test "any picture is threaded by thin links, no longer than going out and back over its gaps" (
  recipe: Recipe,
) {
  design = recipe.design()

  // A thin, branching piece can need a short link where there's no gap.
  spare_squares = 2
  expect count_strays(design)
    <= 2 * (squares_to_bridge(design) + spare_squares) * design.detail.cells_per_square
}

test "on the whole, more than half of the gaps' length is crossed just once" {
  var strays = 0, bridged = 0
  for seed in 0..24 {
    (entrance, exit) = (Picture.all[seed % 6].entrance, Picture.all[seed % 6].exit)
    design = Recipe { paint: seed / 6, hard: 0, entrance, exit, detail: :roomy, seed }.design()
    strays += count_strays(design)
    bridged += squares_to_bridge(design) * design.detail.cells_per_square
  }

  expect 2 * strays < 3 * bridged
}

test "a bar between the doors is only left at the doors" {
  expect count_strays(across_row("##################", 1)) == 4
}

test "a gap on the way is crossed by a link one cell wide" {
  expect count_strays(across_row("#######...########", 1)) == 4 + 3 * 2
}

// No path can fill a cross of single blocks from one end to the other without leaving it.
test "a thin cross is filled with the help of one short link" {
  cross = "........#.........\n##################\n........#........."
  expect count_strays(across_row(cross, 2)) == 4 + 2
}

test "a board that's all paint is only left at the doors" {
  expect count_strays(across_row("##################\n".repeat(18), 9)) == 4
}

// The shortest path here has two detours side by side.
test "links that would make a patch are laid another way" {
  var design = from_art("#\n.#.#\n.\n#....#")
  design.place_doors(Door { edge: :left, along: 2 }, Door { edge: :up, along: 7 })
  var rng = random.new(design.seed)
  expect has_patch(design, search(design, usual_tries, edit rng, strand => strand.cells().size))
  _ = count_strays(design)
}

// With no tries at all, this is as unlucky as a search can be.
test "a thin path doesn't depend on luck" (recipe: Recipe, pattern: Pattern) {
  for design in [recipe.design(), pattern.design()] { _ = count_strays(design, tries: 0) }
}

// Paint only adds to the ways between the posts, so what's left to try is the doors.
test "the way between the posts is open from every pair of doors" {
  set_time_limit(120s)
  var design = Design(), rng = random.new(0)
  design.paint(board.at(9, 9), true)
  design.detail = each(Detail.roomy, Detail.fine)
  middle = design.detail.grid().at(9, 9) * design.detail.cells_per_square
  doors = Direction.all.flat_map(edge => List.filled_by(18, i => Door { edge, along: i + 1 }))
  for entrance in doors {
    for exit in doors {
      design.place_doors(entrance, exit)
      expect between_posts(design, edit rng).has(middle)
    }
  }
}
