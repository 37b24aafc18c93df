// Solving a kept maze, which leaves the board alone.
import icons { Icon }
import ./keeping
import ./printing { MazeSheet, Printout }
import ./sharing { CopyLink }
import ./solve { SolveScreen }

pub var number: Int? = none

// It's none if another tab removes the maze, and the shelf is then shown again.
live kept = if @number is some(number) { keeping.shelf.get(number) } else { none }
live puzzle = if @kept is some(kept) { kept.plan.check(kept.design) } else { none }

pub live is_on = @kept is not none

pub fn start(chosen: Int) {
  @number = chosen
  Window.focus(if @puzzle is none { "back" } else { "game" })
}

pub fn stop() { @number = none }

pub view KeptGame() {
  shown = @number else return

  <header>
    <h2>"Maze {shown}"</h2>
    <button
      id="back"
      class="ghost"
      on.click={
        stop()
        Window.focus("solve-{shown}")
      }
    >
      <Icon name={icons.arrow_left}/>
      "Back to the shelf"
    </button>
  </header>
  if @puzzle is some(puzzle) {
    <SolveScreen puzzle={puzzle} owner="kept {shown}">
      <CopyLink design={puzzle.design}/>
    </SolveScreen>
  } else {
    <p class="empty" role="alert">"Maze {shown} fails its check, so it can’t be shown."</p>
  }
}

pub view KeptPrintout() {
  if @kept is some(kept) and @puzzle is some(puzzle) {
    <Printout>
      <MazeSheet puzzle={puzzle} title={printing.title_for(kept.heading)} number={@number}/>
    </Printout>
  }
}
