import test_tabs { css, open_tab, wait }
import ./hands { open_cleared, painted }
import ./reading { cells_drawn, maze_drawn }

with test_tabs

const slider = "How much of the answer to show"

test "the figures are those of the maze that's drawn" {
  tab = open_tab("/")
  maze = maze_drawn(tab, "#preview")
  route = maze.solve(cells_drawn(tab, "#preview .trail")[0])
  wrong_turns = route.sum(cell => maze.ways_from(cell).size - 2)
  dead_ends = maze.cells().count(cell => maze.ways_from(cell).size == 1)
  expect tab.texts(css(".figures div")) == [
    "cells on the route {route.size}",
    "wrong turns off it {wrong_turns}",
    "dead ends {dead_ends}",
  ]
}

test "the slider shows that much of the answer, from the entrance" {
  tab = open_tab("/")
  answer = cells_drawn(tab, "#preview .trail")
  tab.type(slider, "25")
  expect cells_drawn(tab, "#preview .trail") == answer[..answer.size / 4]
  tab.type(slider, "0")
  expect cells_drawn(tab, "#preview .trail") == []
}

test "the answer plays, pauses, goes on, and gives way to the slider" {
  tab = open_tab("/")
  tab.set_frame_rate(10)
  answer = cells_drawn(tab, "#preview .trail")
  tab.click("Watch it appear")
  wait(3s)
  tab.click("Pause")
  halfway = cells_drawn(tab, "#preview .trail")
  expect answer.size * 4 / 10 < halfway.size < answer.size * 6 / 10
  wait(1s)
  expect cells_drawn(tab, "#preview .trail") == halfway
  tab.click("Watch it appear")
  wait(4s)
  expect cells_drawn(tab, "#preview .trail") == answer
  tab.click("Watch it appear")
  tab.type(slider, "50")
  wait(1s)
  expect cells_drawn(tab, "#preview .trail") == answer[..answer.size / 2]
}

test "shuffling makes another maze of the same picture, and Undo brings the first back" {
  tab = open_tab("/")
  (picture, first) = (painted(tab), maze_drawn(tab, "#preview"))
  tab.click("Shuffle")
  expect painted(tab) == picture and maze_drawn(tab, "#preview") != first
  tab.click("Undo")
  expect maze_drawn(tab, "#preview") == first
}

test "with nothing painted, it says what to do" {
  tab = open_cleared()
  expect tab.is_visible("Paint a shape, and its maze appears here.") and tab.is_disabled("Shuffle")
}

test "an arrow points in at the entrance, and another out at the exit" {
  tab = open_tab("/")
  answer = cells_drawn(tab, "#preview .trail")
  (first, last) = (answer[0], answer[answer.size - 1])
  expect first.0 == 0 and first.1 / 2 == 4 and last.0 == 39 and last.1 / 2 == 17
  expect tab.attribute(css("#preview .arrow:not(.exit)"), "transform")
    == "translate(-1 {first.1}.5) rotate(90) scale(2)"
  expect tab.attribute(css("#preview .arrow.exit"), "transform")
    == "translate(41 {last.1}.5) rotate(90) scale(2)"
}

test "the arrows point through doors at the bottom and the top too" {
  tab = open_tab("/")
  tab.click("Rocket")
  [top, bottom] = maze_drawn(tab, "#preview").gaps() else panic("there are two gaps")
  expect tab.attribute(css("#preview .arrow:not(.exit)"), "transform")
    == "translate({bottom.0}.5 41) rotate(0) scale(2)"
  expect tab.attribute(css("#preview .arrow.exit"), "transform")
    == "translate({top.0}.5 -1) rotate(0) scale(2)"
}
