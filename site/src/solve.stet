// The screen for tracing a way through the maze.
import icons { Icon }
import page
import extra/zoomable { Zoomable }
import extra/zoomable/zoom { Zoom }
import ./dragging { TraceableMaze }
import ./keys { direction_of }
import ./maze_art { place_of }
import ./rules/grid { Grid }
import ./rules/puzzle { Puzzle }
import ./rules/tracing
import ./trails { saved_trail }

// Gives the arrow keys to the maze that's showing, or that this handler is about to show.
pub fn focus_maze() { Window.focus("game") }

// For a page that's loading, or a click that's on its way, since those may not lead to a maze.
pub fn focus_maze_if_one_comes() {
  _ = await Window.next_frame()
  if page.exists("#game") { focus_maze() }
}

// The view stops short of the maze's edges, so that the maze still fills it.
fn centered_on(cell: Int, grid: Grid, scale: F64) -> Zoom {
  (x, y) = place_of(cell, grid)
  half = 0.5 / scale
  Zoom(scale: scale, x: x.clamp(half, 1.0 - half), y: y.clamp(half, 1.0 - half))
}

// It keeps the zoom in step with the trail. `owner` says whose trail that is, and `children` go
// under the buttons.
pub view SolveScreen(puzzle: Puzzle, owner: Str, children: view()) {
  live trail = saved_trail(puzzle, owner)
  var framing = Zoom()

  task show_whole_picture {
    run while @trail.is_solved

    @framing = Zoom()
  }

  // Keys and hints can take the tip out of sight when the maze is zoomed in, so the view follows.
  fn move_and_follow(cell: Int) {
    @trail.move_to(cell)
    @framing = centered_on(@trail.tip, puzzle.maze.grid, @framing.scale)
  }

  fn start_over() {
    @trail.rub_out()
    @framing = Zoom()
    focus_maze()
  }

  // It hears the whole screen, so the arrow keys work while a button has the focus too. Zoomable
  // only takes them, to pan with, while its own frame has the focus.
  fn steer(event: KeyEvent) {
    direction = direction_of(event) else return
    event.prevent_default()
    event.stop_propagation()
    move_and_follow(tracing.slide(puzzle.maze, @trail.tip, direction))
  }

  <div class="solving" on.keydown={steer(event)}>
    <div class="drawing-card">
      <Zoomable label="Zoom in on the maze" zoom={edit @framing}>
        <TraceableMaze
          puzzle={puzzle}
          trail={@trail}
          scale={@framing.scale}
          id="game"
          role="application"
          aria-label="The maze. The arrow keys move through it."
          tabindex="0"
        />
      </Zoomable>
    </div>
    <aside>
      <Progress percent={tracing.percent_found(puzzle, @trail.cells)} is_solved={@trail.is_solved}/>
      <TrailButtons
        trail={@trail}
        on.hint={move_and_follow(tracing.hint(puzzle.maze, @trail.tip))}
        on.start_over={start_over()}
      />
      children()
    </aside>
  </div>
}

view TrailButtons(trail: saved_trail, on.hint, on.start_over) {
  <div class="row">
    <button disabled={trail.is_solved} on.click={on.hint()}>
      <Icon name={icons.lightbulb}/>
      "Hint"
    </button>
    <button disabled={trail.cells.size == 1} on.click={on.start_over()}>
      <Icon name={icons.rotate_ccw}/>
      "Start over"
    </button>
  </div>
}

view Progress(percent: Int, is_solved: Bool) {
  <div class="words" role="status">
    if is_solved {
      <h2 class="solved"><Icon name={icons.party_popper}/>"You found it!"</h2>
      <p>"The one way through drew the whole picture."</p>
    } else {
      <h2>"What’s hiding in here?"</h2>
      <p>
        "Drag the pink dot from the green arrow to the blue one, or use the arrow keys. Go back to rub out a wrong turn."
      </p>
    }
  </div>
  <label class="found">
    "{percent}% of the picture found"
    <progress max="100" value={percent}></progress>
  </label>
}
