// Solving a kept maze, which leaves the board alone.
import icons { Icon }
import ./keeping
import ./paper { KeptMazeSide, Printout }
import ./place
import ./sharing { CopyLink }
import ./solve { SolveScreen, focus_maze }

// Two steps, so that a change to another maze on the shelf doesn't check this one again.
live kept = if place.current is :kept_maze(number) { keeping.shelf.get(number) } else { none }
live puzzle = if @kept is some(kept) { kept.plan.check(kept.design) } else { none }

pub fn solve_kept_maze(number: Int) {
  place.go_to(:kept_maze(number))
  if @puzzle is none { Window.focus("back") } else { focus_maze() }
}

pub view KeptGame(number: Int) {
  <header>
    <h2>"Maze {number}"</h2>
    <button
      id="back"
      class="ghost"
      on.click={
        place.go_to(:screen(:shelf))
        Window.focus("solve-{number}")
      }
    >
      <Icon name={icons.arrow_left}/>
      "Back to the shelf"
    </button>
  </header>
  if @puzzle is some(puzzle) {
    <SolveScreen puzzle={puzzle} owner="kept {number}">
      <CopyLink design={puzzle.design}/>
    </SolveScreen>
  } else {
    <p class="empty" role="alert">"Maze {number} fails its check, so it can’t be shown."</p>
  }
}

pub view KeptPrintout(number: Int) {
  if @puzzle is some(puzzle) {
    <Printout><KeptMazeSide number={number} puzzle={puzzle}/></Printout>
  }
}
