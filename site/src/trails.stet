// How far each maze has been traced in this tab.
import json { Json }
import storage
import ./rules/code
import ./rules/puzzle { Puzzle }

// The cell where the tip was left in each maze.
data Tips { cells: Map<Text, Int> = Map() }
Tips is Json

// Each tab has its own, so two people don't move each other's pencils. It's saved at every move,
// and a notice would come back each time that failed.
live tips = storage.slot("tips", Tips {}, area: :session, shows_notice: false)

// Each `owner` has its own trail in a maze. So a link opens unsolved, even in the tab where its
// maker has just solved it.
pub helper saved_trail(puzzle: Puzzle, owner: Str) {
  live name = "{owner} {code.encode(puzzle.design)}"
  live maze = puzzle.maze

  pub live tip = if @tips.value.cells.get(@name) is some(cell) and @maze.grid.has(cell) {
    cell
  } else {
    @maze.entrance()
  }

  pub live cells = @maze.way_to(@tip)
  pub live is_solved = @tip == @maze.exit()

  pub fn move_to(cell: Int) {
    if not @is_solved { put_tip(cell) }
  }

  pub fn rub_out() { put_tip(@maze.entrance()) }

  fn put_tip(cell: Int) {
    key = @name
    if cell != @tip { @tips.change(it => it.cells[key] = cell) }
  }
}
