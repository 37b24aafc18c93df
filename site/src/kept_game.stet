// Solving a kept maze, which leaves the board alone.
import icons { Icon }
import ./keeping
import ./paper { KeptMazeSide, Printout }
import ./place
import ./sharing { CopyLink }
import ./solve { SolveScreen }

// It's none if another tab removes the maze, and the shelf is then shown again.
live kept = if place.kept_maze is some(number) { keeping.shelf.get(number) } else { none }
live puzzle = if @kept is some(kept) { kept.plan.check(kept.design) } else { none }

pub live is_on = @kept is not none

pub fn start(chosen: Int) {
  place.go_to_kept_maze(chosen)
  Window.focus(if @puzzle is none { "back" } else { "game" })
}

pub fn stop() {
  if place.kept_maze is not none { place.go_to(:shelf) }
}

pub view KeptGame() {
  shown = place.kept_maze else return

  <header>
    <h2>"Maze {shown}"</h2>
    <button
      id="back"
      class="ghost"
      on.click={
        stop()
        Window.focus("solve-{shown}")
      }
    >
      <Icon name={icons.arrow_left}/>
      "Back to the shelf"
    </button>
  </header>
  if @puzzle is some(puzzle) {
    <SolveScreen puzzle={puzzle} owner="kept {shown}">
      <CopyLink design={puzzle.design}/>
    </SolveScreen>
  } else {
    <p class="empty" role="alert">"Maze {shown} fails its check, so it can’t be shown."</p>
  }
}

pub view KeptPrintout() {
  if place.kept_maze is some(number) and @puzzle is some(puzzle) {
    <Printout><KeptMazeSide number={number} puzzle={puzzle}/></Printout>
  }
}
