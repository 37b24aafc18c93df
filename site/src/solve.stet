// The screen for tracing a way through the maze.
import icons { Icon }
import json { Json }
import page
import storage
import extra/zoomable { Zoomable }
import extra/zoomable/zoom { Zoom }
import ./keys { direction_of }
import ./maze_art { MazeArt, cell_under, place_of }
import ./pointers { is_hovering }
import ./rules/code
import ./rules/puzzle { Puzzle }
import ./rules/tracing

// A press this near the tip, as a share of the view's width, picks up the pencil. So does one on a
// cell beside it. Any other pans.
const grip = 0.125

// The cell where the tip was left in each maze.
data Tips { cells: Map<Text, Int> = Map() }
Tips is Json

// Each tab has its own, so two people don't move each other's pencils. It's saved at every move,
// and a notice would come back each time that failed.
live tips = storage.slot("tips", Tips {}, area: :session, shows_notice: false)

// The view stops short of the maze's edges, so that the maze still fills it.
fn centered_on(x: F64, y: F64, scale: F64) -> Zoom {
  half = 0.5 / scale
  Zoom(scale: scale, x: x.clamp(half, 1.0 - half), y: y.clamp(half, 1.0 - half))
}

// Gives the arrow keys to the maze that's showing, or that this handler is about to show.
pub fn focus_maze() { Window.focus("game") }

// For a page that's loading, or a click that's on its way, since those may not lead to a maze.
pub fn focus_maze_if_one_comes() {
  _ = await Window.next_frame()
  if page.exists("#game") { focus_maze() }
}

// Each `owner` has its own trail in a maze. So a link opens unsolved, even in the tab where its
// maker has just solved it.
pub view SolveScreen(puzzle: Puzzle, owner: Str, children: view()) {
  live maze = puzzle.maze
  live name = "{owner} {code.encode(puzzle.design)}"
  live tip = if @tips.value.cells.get(@name) is some(cell) and @maze.grid.has(cell) {
    cell
  } else {
    @maze.entrance()
  }

  live trail = @maze.way_to(@tip)
  live is_solved = @tip == @maze.exit()
  var framing = Zoom()

  // The pointer that's dragging the tip.
  var pencil: Int? = none

  task show_whole_picture {
    run while @is_solved

    @framing = Zoom()
  }

  fn put_tip(cell: Int) {
    key = @name
    if cell != @tip { @tips.change(it => it.cells[key] = cell) }
  }

  fn move_to(cell: Int) {
    if not @is_solved { put_tip(cell) }
  }

  // Keys and hints can take the tip out of sight when the maze is zoomed in, so the view follows.
  fn move_and_follow(cell: Int) {
    move_to(cell)
    (x, y) = place_of(@tip, @maze.grid)
    @framing = centered_on(x, y, @framing.scale)
  }

  fn start_over() {
    put_tip(@maze.entrance())
    @framing = Zoom()
    focus_maze()
  }

  fn press(event: PointerEvent) {
    cell = cell_under(event, @maze.grid)
    cells_in_view = F64(@maze.grid.side) / @framing.scale
    is_near = F64(@maze.grid.distance(cell, @tip)) <= max(grip * cells_in_view, 1.0)
    if @is_solved or event.button != 0 or not is_near { return }
    event.stop_propagation()
    @pencil = event.id
    drag(event)
  }

  fn drag(event: PointerEvent) {
    if is_hovering(event) { let_go(event) }
    if @pencil == event.id {
      move_to(tracing.toward(@maze, @tip, cell_under(event, @maze.grid)))
    }
  }

  fn let_go(event: PointerEvent) {
    if @pencil == event.id { @pencil = none }
  }

  fn steer(event: KeyEvent) {
    direction = direction_of(event) else return
    event.prevent_default()
    event.stop_propagation()
    move_and_follow(tracing.slide(@maze, @tip, direction))
  }

  <div class="solving" on.keydown={steer(event)}>
    <div class="drawing-card">
      <Zoomable label="Zoom in on the maze" zoom={edit @framing}>
        <MazeArt
          puzzle={puzzle}
          trail={@trail}
          is_solving={not @is_solved}
          id="game"
          role="application"
          aria-label="The maze. The arrow keys move through it."
          tabindex="0"
          on.keydown={steer(event)}
          on.pointerdown={press(event)}
          on.pointermove={drag(event)}
          on.pointerup={let_go(event)}
          on.pointercancel={let_go(event)}
        />
      </Zoomable>
    </div>
    <aside>
      <Progress percent={tracing.percent_found(puzzle, @trail)} is_solved={@is_solved}/>
      <div class="row">
        <button disabled={@is_solved} on.click={move_and_follow(tracing.hint(@maze, @tip))}>
          <Icon name={icons.lightbulb}/>
          "Hint"
        </button>
        <button disabled={@trail.size == 1} on.click={start_over()}>
          <Icon name={icons.rotate_ccw}/>
          "Start over"
        </button>
      </div>
      children()
    </aside>
  </div>
}

view Progress(percent: Int, is_solved: Bool) {
  <div class="words" role="status">
    if is_solved {
      <h2 class="solved"><Icon name={icons.party_popper}/>"You found it!"</h2>
      <p>"The one way through drew the whole picture."</p>
    } else {
      <h2>"What’s hiding in here?"</h2>
      <p>
        "Drag the pink dot from the green arrow to the blue one, or use the arrow keys. Go back to rub out a wrong turn."
      </p>
    }
  </div>
  <label class="found">
    "{percent}% of the picture found"
    <progress max="100" value={percent}></progress>
  </label>
}
