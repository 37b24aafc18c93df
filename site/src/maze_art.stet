// Draws a maze, in the same way on the screen and on paper.
import ./rules/grid { Direction, Grid, opposite }
import ./rules/paths
import ./rules/puzzle { Puzzle }

// The room round the maze for the doors' arrows, as a share of its width.
const margin = 0.05

// `trail` is the cells to color in.
pub view MazeArt(puzzle: Puzzle, trail: [Int], ...svg) {
  live grid = puzzle.maze.grid
  live walls = paths.walls(puzzle)
  live gap = F64(@grid.side) * margin
  live width = F64(@grid.side) + 2.0 * @gap

  <svg
    viewBox="{-@gap} {-@gap} {@width} {@width}"
    class="maze"
    class.fine={puzzle.design.detail == :fine}
    ...
  >
    <path class="trail" d={paths.line(@grid, trail)}/>
    <path class="walls" d={@walls}/>
    <Arrow
      grid={@grid}
      cell={puzzle.maze.entrance()}
      edge={puzzle.design.entrance.edge}
      is_exit={false}
    />
    <Arrow grid={@grid} cell={puzzle.maze.exit()} edge={puzzle.design.exit.edge} is_exit={true}/>
  </svg>
}

// An arrow just outside a door, which points the way through it.
view Arrow(grid: Grid, cell: Int, edge: Direction, is_exit: Bool) {
  size = F64(grid.side) * margin
  reach = 0.5 + size / 2.0
  x = F64(grid.x(cell)) + 0.5 + F64(edge.dx) * reach
  y = F64(grid.y(cell)) + 0.5 + F64(edge.dy) * reach
  heading = if is_exit { edge } else { opposite(edge) }

  <path
    class="arrow"
    class.exit={is_exit}
    d="M0 -.36L.34 .06H.13V.36H-.13V.06H-.34Z"
    transform="translate({x} {y}) rotate({Int(heading) * 90}) scale({size})"
  />
}
