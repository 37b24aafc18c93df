import test_tabs { BrowserTab, open_tab }
import ./hands { open_cleared, open_saved, painted, stroke }
import ./reading { DrawnMaze, Spot, cells_drawn, door_drawn, maze_drawn }
import ./rules/design { Door }
import ./rules/grid { Direction }
import ./rules/samples { Recipe }

with test_tabs

// The cell whose gap leads straight out of that square of the board.
fn gap_in(maze: DrawnMaze, square: Spot) -> Spot {
  scale = maze.side / 20
  cells = maze.gaps().filter(((x, y)) => (x / scale, y / scale) == square)
  expect cells.size == 1
  cells[0]
}

// Solves the maze from its drawn walls, and holds that route to what the board shows.
fn expect_rules_kept(tab: BrowserTab) {
  answer = cells_drawn(tab, "#preview .trail")
  maze = maze_drawn(tab, "#preview")
  expect maze.solve(gap_in(maze, door_drawn(tab, ".door.entrance"))) == answer
  expect answer.last() == gap_in(maze, door_drawn(tab, ".door.exit"))

  scale = maze.side / 20
  squares = Set.of(painted(tab))
  shape = maze.cells().filter(((x, y)) => squares.has((x / scale, y / scale)))
  detours = cells_drawn(tab, "#board .approaches") + cells_drawn(tab, "#board .links")
  expect answer.sorted() == (shape + detours).sorted()
  expect cells_drawn(tab, "#preview .picture").sorted() == shape.sorted()
}

fn spot_of(square: Int) -> Spot { (square % 20, square / 20) }

test "any design is shown as it was saved, and its maze keeps the rules" (recipe: Recipe) {
  set_time_limit(120s)
  design = recipe.design()
  tab = open_saved(design)
  expect painted(tab) == design.painted_squares().map(spot_of)
  expect door_drawn(tab, ".door.entrance") == spot_of(design.entrance.square())
  expect door_drawn(tab, ".door.exit") == spot_of(design.exit.square())
  expect_rules_kept(tab)
}

test "doors by the corners, even next to each other, keep the rules" {
  var design = Picture.night.design()
  (edge, along) =
    each((Direction.up, 1), (Direction.left, 2), (Direction.down, 18), (Direction.right, 18))
  (corner, other) = (Door { edge: :left, along: 1 }, Door { edge, along })
  if each(true, false) {
    design.place_doors(corner, other)
  } else {
    design.place_doors(other, corner)
  }

  expect_rules_kept(open_saved(design))
}

test "the route is the paint, the approaches and the links that the board shows" {
  tab = open_cleared()
  stroke(tab, [(3, 3), (8, 3), (8, 6)])
  expect_rules_kept(tab)
  expect cells_drawn(tab, "#board .links") == []
  stroke(tab, [(14, 12), (14, 15)])
  expect_rules_kept(tab)
  expect cells_drawn(tab, "#board .links") != []
}

test "each ready-made picture keeps the rules, at each detail" {
  tab = open_tab("/")
  tab.click("Fine")
  for side in [80, 40] {
    for picture in Picture.all {
      tab.click(picture.label)
      expect maze_drawn(tab, "#preview").side == side
      expect_rules_kept(tab)
    }

    tab.click("Roomy")
  }
}

test "opening a picture can be undone" {
  tab = open_tab("/")
  cat = painted(tab)
  tab.click("Rocket")
  expect painted(tab)[..2] == [(9, 1), (10, 1)]
  tab.click("Undo")
  expect painted(tab) == cat
}
