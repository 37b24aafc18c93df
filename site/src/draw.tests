import test_tabs { BrowserTab, open_tab }
import ./hands { open_cleared, painted, stroke }
import ./reading { cells_drawn, maze_drawn }

with test_tabs

// Solves the maze from its drawn walls, and holds that route to what the board shows.
fn expect_rules_kept(tab: BrowserTab) {
  answer = cells_drawn(tab, "#preview .trail")
  maze = maze_drawn(tab, "#preview")
  expect maze.solve(answer[0]) == answer

  scale = maze.side / 20
  squares = Set.of(painted(tab))
  shape = maze.cells().filter(((x, y)) => squares.has((x / scale, y / scale)))
  detours = cells_drawn(tab, "#board .approaches") + cells_drawn(tab, "#board .links")
  expect answer.sorted() == (shape + detours).sorted()
  expect cells_drawn(tab, "#preview .picture").sorted() == shape.sorted()
}

test "the route is the paint, the approaches and the links that the board shows" {
  tab = open_cleared()
  stroke(tab, [(3, 3), (8, 3), (8, 6)])
  expect_rules_kept(tab)
  expect cells_drawn(tab, "#board .links") == []
  stroke(tab, [(14, 12), (14, 15)])
  expect_rules_kept(tab)
  expect cells_drawn(tab, "#board .links") != []
}

test "each ready-made picture keeps the rules, at each detail" {
  tab = open_tab("/")
  tab.click("Fine")
  for side in [80, 40] {
    for picture in Picture.all {
      tab.click(picture.label)
      expect maze_drawn(tab, "#preview").side == side
      expect_rules_kept(tab)
    }

    tab.click("Roomy")
  }
}

test "opening a picture can be undone" {
  tab = open_tab("/")
  cat = painted(tab)
  tab.click("Rocket")
  expect painted(tab)[..2] == [(9, 1), (10, 1)]
  tab.click("Undo")
  expect painted(tab) == cat
}
