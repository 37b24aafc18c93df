import test_tabs { css, open_tab }
import ./hands { click_each, keep_pictures, painted, press_keep, stroke, walls_of }
import ./reading { cells_drawn, maze_drawn, trail }

with test_tabs

test "Open is one step for Undo, and drawing doesn't change the kept maze" {
  tab = open_tab("/")
  (cat, walls) = (painted(tab), maze_drawn(tab, "#preview"))
  keep_pictures(tab, ["Cat"])
  tab.click("Fish")
  fish = painted(tab)
  click_each(tab, ["Shelf", "Open Maze 1"])
  expect painted(tab) == cat and maze_drawn(tab, "#preview") == walls
  tab.click("Undo")
  expect painted(tab) == fish
  tab.click("Redo")
  expect painted(tab) == cat

  tab.click("Erase")
  stroke(tab, [(5, 5)])
  expect cat.has((5, 5)) and not painted(tab).has((5, 5))
  expect press_keep(tab) == "Kept on the shelf as Maze 2."
  expect walls_of(tab, 1) == walls and cells_drawn(tab, "#maze-1 .paint") == cat
  expect walls_of(tab, 2) != walls and not cells_drawn(tab, "#maze-2 .paint").has((5, 5))
}

test "Open brings the kept detail, shuffle and brushing too" {
  tab = open_tab("/")
  click_each(tab, ["Fine", "Shuffle", "Harder"])
  stroke(tab, [(3, 3), (6, 3)])
  (walls, brushed) = (maze_drawn(tab, "#preview"), cells_drawn(tab, "#board .hard"))
  _ = press_keep(tab)
  click_each(tab, ["Roomy", "Fish", "Shelf", "Open Maze 1"])
  expect maze_drawn(tab, "#preview") == walls and cells_drawn(tab, "#board .hard") == brushed
}

test "the focus follows each of a maze's buttons, when they're pressed by keyboard" {
  tab = open_tab("/")
  keep_pictures(tab, ["Cat", "Fish"])
  tab.click("Shelf")
  tab.press_in("Solve Maze 1", "enter")
  tab.press("right")
  expect trail(tab).size > 1
  tab.press_in("Back to the shelf", "enter")
  expect tab.is_focused("Solve Maze 1")
  tab.press_in("Remove Maze 2", "enter")
  tab.press_in("Remove", "enter")
  expect tab.is_focused(css("#shelf"))
  tab.press_in("Open Maze 1", "enter")
  expect tab.is_focused(css("#board"))
}

test "on a phone, going to the booklet brings its print button into sight" {
  tab = open_tab("/")
  tab.resize(360, 640)
  keep_pictures(tab, ["Cat", "Fish", "Rocket", "Dinosaur", "Umbrella", "Night sky"])
  click_each(tab, ["Shelf", "Tick all", "Go to the booklet"])
  button = tab.bounding_box("Print eight sheets")
  expect 0.0 <= button.y <= 640.0 - button.height
  tab.press("tab")
  expect tab.is_focused("Mazes and answers")
}
