import test_tabs { css, open_tab, wait }
import ./hands { click_each, keep_pictures }
import ./reading { trail }
import ./rules/code
import ./rules/pictures { Picture }

with test_tabs

test "the arrow keys keep the focus on the tabs, but a click on Solve gives it to the maze" {
  tab = open_tab("/")
  tab.click("Draw")
  tab.press("right")
  wait(100ms)
  expect tab.is_visible(css("#game")) and tab.is_focused("Solve")
  tab.press("right")
  expect tab.is_visible("Put it on paper")

  // The second click is on the tab that's already selected.
  for _ in 0..2 {
    tab.click("Solve")
    wait(100ms)
    expect tab.is_focused(css("#game"))
  }
}

test "after another screen, Shelf shows the list and not the kept maze, which keeps its trail" {
  tab = open_tab("/")
  keep_pictures(tab, ["Cat"])
  click_each(tab, ["Shelf", "Solve Maze 1", "Hint", "Print", "Shelf"])
  expect tab.is_visible("Your shelf") and tab.count(css("#game")) == 0
  tab.click("Solve Maze 1")
  expect trail(tab).size == 13
}

test "a link's maze has the focus as it opens, and so does a kept maze, even after a reload" {
  tab = open_tab("/?maze={code.encode(Picture.fish.design())}")
  expect tab.is_focused(css("#game"))
  tab.click("Make your own")
  keep_pictures(tab, ["Cat"])
  click_each(tab, ["Shelf", "Solve Maze 1"])
  expect tab.is_focused(css("#game"))
  tab.reload()
  expect tab.is_focused(css("#game"))
}

test "each place is saved as earlier versions of the page saved it" {
  tab = open_tab("/")
  keep_pictures(tab, ["Cat"])
  tab.click("Print")
  expect tab.stored(:session, "place") == `{"screen":"print"}`
  click_each(tab, ["Shelf", "Solve Maze 1"])
  expect tab.stored(:session, "place") == `{"kept_maze":1}`
}
