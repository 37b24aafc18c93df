// Draws a maze, in the same way on the screen and on paper.
import ./rules/grid { Direction, Grid, opposite }
import ./rules/paths
import ./rules/puzzle { Puzzle }

// The room round the maze for the doors' arrows, as a share of its width.
const margin = 0.05

// `trail` is the cells to color in. As an answer, it's thin outside the picture, so that the
// picture stands out. While someone is solving, it's the same everywhere, and has a dot at its tip.
pub view MazeArt(puzzle: Puzzle, trail: [Int], is_solving: Bool = false, ...svg) {
  live grid = puzzle.maze.grid
  live walls = paths.walls(puzzle)
  live gap = F64(@grid.side) * margin
  live width = F64(@grid.side) + 2.0 * @gap

  <svg
    viewBox="{-@gap} {-@gap} {@width} {@width}"
    class="maze"
    class.fine={puzzle.design.detail == :fine}
    ...
  >
    <path class="trail" class.broad={is_solving} d={paths.line(@grid, trail)}/>
    if not is_solving {
      <path
        class="picture"
        d={paths.squares(@grid, trail.filter(cell => puzzle.is_painted(cell)))}
      />
    }
    <path class="walls" d={@walls}/>
    if is_solving and trail.last() is some(tip) {
      <path class="halo" d={paths.dots(@grid, [tip])}/>
      <path class="tip" d={paths.dots(@grid, [tip])}/>
    }
    <Arrow
      grid={@grid}
      cell={puzzle.maze.entrance()}
      edge={puzzle.design.entrance.edge}
      is_exit={false}
    />
    <Arrow grid={@grid} cell={puzzle.maze.exit()} edge={puzzle.design.exit.edge} is_exit={true}/>
  </svg>
}

// An arrow just outside a door, which points the way through it.
view Arrow(grid: Grid, cell: Int, edge: Direction, is_exit: Bool) {
  size = F64(grid.side) * margin
  reach = 0.5 + size / 2.0
  x = F64(grid.x(cell)) + 0.5 + F64(edge.dx) * reach
  y = F64(grid.y(cell)) + 0.5 + F64(edge.dy) * reach
  heading = if is_exit { edge } else { opposite(edge) }

  <path
    class="arrow"
    class.exit={is_exit}
    d="M0 -.36L.34 .06H.13V.36H-.13V.06H-.34Z"
    transform="translate({x} {y}) rotate({Int(heading) * 90}) scale({size})"
  />
}

// The cell that's nearest to the pointer, for an event on a MazeArt.
pub fn cell_under(event: PointerEvent, grid: Grid) -> Int {
  grid.at(cell_along(event.x / event.width, grid), cell_along(event.y / event.height, grid))
}

fn cell_along(share: F64, grid: Grid) -> Int {
  ((share * (1.0 + 2.0 * margin) - margin) * F64(grid.side)).to_int_clamped(0, grid.side - 1)
}

// How far across and down a MazeArt a cell is, from 0 to 1.
pub fn place_of(cell: Int, grid: Grid) -> (F64, F64) {
  (share_along(grid.x(cell), grid), share_along(grid.y(cell), grid))
}

fn share_along(position: Int, grid: Grid) -> F64 {
  ((F64(position) + 0.5) / F64(grid.side) + margin) / (1.0 + 2.0 * margin)
}
