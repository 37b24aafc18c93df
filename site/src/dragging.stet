// A maze whose trail can be dragged along with a mouse or a finger.
import ./maze_art { MazeArt, cell_under }
import ./pointers { is_hovering }
import ./rules/puzzle { Puzzle }
import ./rules/tracing
import ./trails { saved_trail }

// A press this near the tip, as a share of the view's width, picks up the pencil. So does one on a
// cell beside it. Any other pans.
const grip = 0.125

// `scale` is how far it's zoomed in.
pub view TraceableMaze(puzzle: Puzzle, trail: saved_trail, scale: F64, ...svg) {
  live grid = puzzle.maze.grid

  // The pointer that's dragging the tip.
  var pencil: Int? = none

  fn press(event: PointerEvent) {
    cell = cell_under(event, @grid)
    cells_in_view = F64(@grid.side) / scale
    is_near = F64(@grid.distance(cell, trail.tip)) <= max(grip * cells_in_view, 1.0)
    if trail.is_solved or event.button != 0 or not is_near { return }
    event.stop_propagation()
    @pencil = event.id
    drag(event)
  }

  fn drag(event: PointerEvent) {
    if is_hovering(event) { let_go(event) }
    if @pencil == event.id {
      trail.move_to(tracing.toward(puzzle.maze, trail.tip, cell_under(event, @grid)))
    }
  }

  fn let_go(event: PointerEvent) {
    if @pencil == event.id { @pencil = none }
  }

  <MazeArt
    puzzle={puzzle}
    trail={trail.cells}
    is_solving={not trail.is_solved}
    on.pointerdown={press(event)}
    on.pointermove={drag(event)}
    on.pointerup={let_go(event)}
    on.pointercancel={let_go(event)}
    ...
  />
}
