import test_tabs { css, open_tab }
import ./hands { click_each, keep_pictures, on_paper, painted, remove_maze, spoil }
import ./reading { cells_drawn, maze_drawn, trail }

with test_tabs

test "a kept maze has its own trail, sheet and link, and leaves the board alone" {
  tab = open_tab("/")
  walls = maze_drawn(tab, "#preview")
  keep_pictures(tab, ["Cat"])
  tab.click("Fish")
  fish = painted(tab)
  click_each(tab, ["Shelf", "Solve Maze 1", "Hint", "Copy a link to this maze"])
  expect maze_drawn(tab, "#game") == walls and trail(tab).size == 13

  on_paper(tab, () => {
    expect tab.count(css("#printout .paper")) == 1 and tab.texts(css(".mark")) == ["Maze 1"]
    expect maze_drawn(tab, "#printout") == walls and not tab.is_visible(css("#game"))
    expect cells_drawn(tab, "#printout .trail") == []
      and cells_drawn(tab, "#printout .picture") == []
  })

  friend = open_tab("/?{tab.copied()?.cut('?').1 else ""}")
  expect maze_drawn(friend, "#game") == walls and trail(friend).size == 1
  expect friend.count(css("[role=tab], #shelf")) == 0

  tab.click("Draw")
  expect painted(tab) == fish and tab.count(css("#printout .paper")) == 2
  click_each(tab, ["Shelf", "Solve Maze 1"])
  expect trail(tab).size == 13
}

test "its trail isn't the board's, even when the board has the same design" {
  tab = open_tab("/")
  keep_pictures(tab, ["Cat"])
  click_each(tab, ["Solve", "Hint", "Hint", "Shelf", "Solve Maze 1", "Hint"])
  expect trail(tab).size == 13
  tab.click("Solve")
  expect trail(tab).size == 25
}

test "the Shelf tab leads back to the shelf" {
  tab = open_tab("/")
  keep_pictures(tab, ["Cat"])
  click_each(tab, ["Shelf", "Solve Maze 1", "Shelf"])
  expect tab.is_visible("Your shelf")
}

test "if another tab removes the maze, the shelf is shown in its place" {
  (tab, other) = (open_tab("/"), open_tab("/"))
  keep_pictures(tab, ["Cat", "Fish"])
  click_each(tab, ["Shelf", "Solve Maze 1"])
  remove_maze(other, 1)
  expect tab.texts(css("#shelf h3")) == ["Maze 2"] and tab.count(css(".mark")) == 0
}

test "a kept maze that fails its check says so, and isn't shown or printed" {
  tab = open_tab("/")
  keep_pictures(tab, ["Cat"])
  spoil(tab, 1)
  click_each(tab, ["Shelf", "Solve Maze 1"])
  expect tab.has_text(css("main [role=alert]"), "Maze 1 fails its check")
  expect tab.count(css(".maze")) == 0 and tab.is_focused("Back to the shelf")
}

test "a reload goes back to the kept maze with its trail, or to the shelf once she has left it" {
  tab = open_tab("/")
  walls = maze_drawn(tab, "#preview")
  keep_pictures(tab, ["Cat"])
  tab.click("Fish")
  fish = painted(tab)
  click_each(tab, ["Shelf", "Solve Maze 1", "Hint", "Hint", "Hint"])
  traced = trail(tab)
  tab.reload()
  expect tab.count(css("#board, #preview")) == 0 and tab.texts(css("main header h2")) == ["Maze 1"]
  expect maze_drawn(tab, "#game") == walls and trail(tab) == traced
  expect tab.count(css("#printout .paper")) == 1 and maze_drawn(tab, "#printout") == walls
  expect painted(open_tab("/")) == fish

  tab.click("Back to the shelf")
  tab.reload()
  expect tab.is_visible("Your shelf")
}

test "a reload shows the shelf if the maze has been removed, whether or not this tab heard" {
  tab = open_tab("/")
  keep_pictures(tab, ["Cat"])
  click_each(tab, ["Shelf", "Solve Maze 1"])
  if each(true, false) {
    remove_maze(open_tab("/"), 1)
  } else {
    tab.store(:unsent, "shelf/1", none, is_heard: false)
  }

  tab.reload()
  expect tab.is_visible("Your shelf")
}
