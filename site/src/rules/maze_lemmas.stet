// The steps in the proof that a maze has exactly one route.
part of maze

proof fn route_is_a_way(maze: Maze) {
  claim maze.is_way(maze.route, maze.entrance(), maze.exit())

  route_descends(maze)
}

proof fn route_descends(maze: Maze) {
  claim every i in 0..maze.route.size { maze.tree.depths[maze.route[i]] == i }
}

// A way from the entrance can't step up to a parent, since it has just come from there.
proof fn only_descends(maze: Maze, cells: [Int], to: Int, i: Int) {
  require maze.is_way(cells, maze.entrance(), to) and 0 <= i < cells.size
  claim maze.tree.depths[cells[i]] == i
  claim maze.tree.parents[cells[i]] == cells[max(i - 1, 0)]

  if i > 0 { only_descends(maze, cells, to, i - 1) }
}

// Followed back from the exit, a way and the route both go from parent to parent.
proof fn joins_route(maze: Maze, cells: [Int], i: Int) {
  require maze.is_way(cells, maze.entrance(), maze.exit())
  require cells.size == maze.route.size and 0 <= i < cells.size
  claim cells[i] == maze.route[i]
  decreases cells.size - i

  if i + 1 < cells.size {
    joins_route(maze, cells, i + 1)
    only_descends(maze, cells, maze.exit(), i + 1)
  }
}
