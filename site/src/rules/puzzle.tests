import ./design { Detail }
import ./pictures { Picture, from_art }
import ./samples { Pattern, Recipe }
import ./strand { Strand }

fn attempt(design: Design) -> Puzzle? { Puzzle.of(design, propose(design)) }

pub fn make(design: Design) -> Puzzle { attempt(design) else panic("it has no puzzle") }

expect attempt(Design()) is none

// There's no puzzle unless it keeps every rule, so these only have to make one.
test "any design makes a puzzle" (recipe: Recipe) { expect attempt(recipe.design()) is not none }

test "any pattern makes a puzzle" (pattern: Pattern) {
  expect attempt(pattern.design()) is not none
}

test "each picture makes a puzzle, at each detail" {
  for picture in Picture.all {
    var design = picture.design()
    design.detail = each(Detail.roomy, Detail.fine)
    expect attempt(design) is not none
  }
}

test "a full board, a checkerboard and a speck make puzzles from any entrance" (entrance: Door) {
  full = "##################\n".repeat(18)
  checkers = "#.#.#.#.#.#.#.#.#.\n.#.#.#.#.#.#.#.#.#\n".repeat(9)
  for art in [full, checkers, "#"] {
    var design = from_art(art)
    design.place_doors(entrance, Door { edge: :up, along: 1 })
    expect attempt(design) is not none
  }
}

test "another seed gives another maze" {
  var design = Picture.cat.design()
  before = make(design).maze
  expect make(design).maze == before
  design.seed = 1
  expect make(design).maze != before
}

test "the way in and out are approaches, and the gap between two pieces is a link" {
  var design = from_art("#######...########")
  design.place_doors(Door { edge: :left, along: 1 }, Door { edge: :right, along: 1 })
  detours = make(design).detours()
  grid = design.detail.grid()
  expect detours.approaches.map(cell => grid.x(cell)) == [0, 1, 38, 39]
  expect detours.links.map(cell => grid.x(cell)) == [16, 17, 18, 19, 20, 21]
}

test "a maze whose route misses some paint, or a door, doesn't fit" {
  design = Picture.cat.design()
  maze = make(design).maze
  var repainted = copy design
  repainted.paint(board.at(17, 1), true)
  var reversed = copy design
  reversed.place_doors(design.exit, design.entrance)
  expect fits(design, maze) and not fits(repainted, maze) and not fits(reversed, maze)
}

// A maze whose route runs along row 2, and dips below it once for each of these pairs of columns.
fn with_dips(design: Design, dips: [(Int, Int)]) -> Maze {
  grid = design.detail.grid()
  var strand = Strand(grid, List.filled_by(grid.side, x => grid.at(x, 2)))
  for (x, depth) in dips {
    for y in 2..2 + depth { strand.bulge(grid.at(x, y), grid.at(x + 1, y), :down) }
  }

  var rng = random.new(0)
  Maze.of(grid, strand.cells(), dead_ends.grow(design, strand.cells(), edit rng))
    else panic("it's sound")
}

test "a detour may be two cells wide, but a maze with a wider one doesn't fit" {
  var speck = from_art("#")
  speck.place_doors(Door { edge: :left, along: 1 }, Door { edge: :right, along: 1 })
  expect fits(speck, with_dips(speck, [(2, 1), (10, 2)]))
  expect not fits(speck, with_dips(speck, [(2, 1), (10, 2), (12, 2)]))
}

// Every path that either search finds for it has two links side by side.
test "polka dots make a puzzle" {
  var design =
    from_art(".\n.#...#...#...#...#\n.\n...#...#...#...#\n".repeat(4) + ".\n.#...#...#...#...#")
  design.place_doors(Door { edge: :right, along: 6 }, Door { edge: :up, along: 2 })
  design.seed = 7963
  expect attempt(design) is not none
}
