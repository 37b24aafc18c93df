// Keep, on the drawing screen.
import icons { Icon }
import widgets/toasts
import ./heading
import ./keeping
import ./rules/shelf { Refusal, capacity }
import ./studio

action keep_board() {
  overlap if running

  number = await keep_preview() catch refusal {
    toasts.show(explain(refusal), kind: :warning)
    return
  }

  toasts.show("Kept on the shelf as Maze {number}.", kind: :success)
}

// A stroke that's still being drawn isn't in the preview yet, so it isn't kept.
fn keep_preview() -> Int {
  if studio.design.is_blank() { fail Refusal.blank }
  puzzle = studio.puzzle else fail Refusal.no_maze
  await keeping.keep(puzzle, heading.typed)
}

table explain(refusal: Refusal) -> Text {
  :blank                 => "There’s no maze to keep, because nothing is painted."
  :no_maze               => "There’s no maze to keep, because this one didn’t come out right."
  :already_there(number) => "This one is already on the shelf, as Maze {number}."
  :full                  => "The shelf is full, with {capacity} mazes. Remove one to make room."
  :not_stored            => "It wasn’t kept, because this browser wouldn’t store it."
}

pub view KeepButton() {
  <button class="primary" data-tip="Put this maze on the shelf" on.click={keep_board()}>
    <Icon name={icons.bookmark_plus}/>
    "Keep"
  </button>
}
