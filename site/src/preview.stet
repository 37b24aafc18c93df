// The maze beside the board, with as much of its answer as the person wants to see.
import icons { Icon }
import ./keep_button { KeepButton }
import ./maze_art { MazeArt }
import ./rules/design { Detail }
import ./rules/maze { Maze }
import ./studio

const reveal_ms = 6000.0

// It's a fraction so that the answer grows smoothly as it plays.
var percent_shown = 100.0

action play() {
  restart if running

  // It goes on from a pause, and starts over from the end.
  from = if @percent_shown < 100.0 { @percent_shown } else { 0.0 }
  @percent_shown = from
  start = await Window.next_frame()
  while @percent_shown < 100.0 {
    now = await Window.next_frame()
    @percent_shown = min(from + 100.0 * (now - start) / reveal_ms, 100.0)
  }
}

pub view Preview() {
  <section class="panel" aria-label="Your maze">
    <header>
      <h2>"Your maze"</h2>
      <div class="segmented" role="group" aria-label="Detail">
        for detail in Detail.all {
          <button
            aria-pressed={detail == studio.design.detail}
            data-tip="{detail.grid().side} by {detail.grid().side} cells"
            on.click={studio.set_detail(detail)}
          >
            {detail.label}
          </button>
        }
      </div>
      <button
        class="ghost"
        data-tip="Another maze of the same picture"
        data-tip-keys="S"
        disabled={studio.design.is_blank()}
        on.click={studio.shuffle()}
      >
        <Icon name={icons.shuffle}/>
        "Shuffle"
      </button>
      <KeepButton/>
    </header>
    <Outcome/>
  </section>
}

view Outcome() {
  if studio.puzzle is some(puzzle) {
    route = puzzle.maze.route
    count_shown = (F64(route.size) * @percent_shown / 100.0).to_int_clamped(0, route.size)
    <div class="drawing-card">
      <MazeArt
        puzzle={puzzle}
        trail={route[..count_shown]}
        id="preview"
        role="img"
        aria-label="The maze, with {@percent_shown.to_fixed(0)}% of its answer"
      />
    </div>
    <RevealControls/>
    <Figures maze={puzzle.maze}/>
  } else if studio.design.is_blank() {
    <div class="drawing-card blank">
      <Icon name={icons.paintbrush}/>
      <p>"Paint a shape, and its maze appears here."</p>
    </div>
  } else {
    <div class="drawing-card blank">
      <p role="alert">
        "This maze didn’t come out right. Shuffle for another, or change the picture."
      </p>
    </div>
  }
}

view RevealControls() {
  <div class="reveal">
    <button
      class="icon"
      aria-label={if play.running { "Pause" } else { "Watch it appear" }}
      on.click={if play.running { play.stop() } else { play() }}
    >
      <Icon name={if play.running { icons.pause } else { icons.play }}/>
    </button>
    <span>"Hidden"</span>
    <input
      type="range"
      aria-label="How much of the answer to show"
      min="0"
      max="100"
      value={edit @percent_shown}
      on.input={play.stop()}
    />
    <span>"Solved"</span>
  </div>
}

view Figures(maze: Maze) {
  <dl class="figures">
    <div><dt>"cells on the route"</dt><dd>{maze.route.size.with_commas()}</dd></div>
    <div><dt>"wrong turns off it"</dt><dd>{maze.count_wrong_turns().with_commas()}</dd></div>
    <div><dt>"dead ends"</dt><dd>{maze.count_dead_ends().with_commas()}</dd></div>
  </dl>
}
