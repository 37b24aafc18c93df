// +---+---+---+
//   0   1 | 2 |
// +---+   +   +
// | 3   4   5 |
// +   +---+   +
// | 6   7 | 8
// +---+---+---+
const three = Grid { side: 3 }
const route: List<Int> = [0, 1, 4, 5, 8]
const tree = Tree { parents: [0, 0, 5, 4, 1, 4, 3, 6, 5], depths: [0, 1, 4, 3, 2, 3, 4, 5, 4] }

pub fn small_maze() -> Maze {
  Maze.of(three, route, tree) else panic("the sample is sound")
}

test "a way leads to each cell" {
  expect small_maze().way_to(7) == [0, 1, 4, 3, 6, 7]
  expect small_maze().way_to(0) == [0]
  expect small_maze().way_to(8) == route
}

test "a passage is open both ways, and a wall is not" {
  maze = small_maze()
  expect maze.is_open(3, 4) and maze.is_open(4, 3)
  expect not maze.is_open(7, 8) and not maze.is_open(0, 0)
}

test "the doors aren't counted as dead ends" {
  expect small_maze().count_dead_ends() == 2
  expect small_maze().count_wrong_turns() == 2
}

test "cells that are walled off from the rest are refused" {
  var sealed = tree
  sealed.parents[6] = 7
  expect Maze.of(three, route, sealed) is none
}

test "a passage between cells that don't touch is refused" {
  var leaping = tree
  leaping.parents[2] = 3
  expect Maze.of(three, route, leaping) is none
}

test "a route that goes through a wall is refused" {
  expect Maze.of(three, [0, 1, 2, 5, 8], tree) is none
}
