// The coarse grid to paint on, with a preview of where the route will leave the picture.
import ./keys { direction_of }
import ./pointers { is_hovering }
import ./rules/design { Door, Square, board }
import ./rules/grid { opposite }
import ./rules/paths
import ./studio

fn square_under(event: PointerEvent) -> Square {
  last = board.side - 1
  x = (event.x / event.width * F64(board.side)).floor().to_int_clamped(0, last)
  y = (event.y / event.height * F64(board.side)).floor().to_int_clamped(0, last)
  board.at(x, y)
}

fn describe(square: Square) -> Text {
  paint = if studio.design.is_painted(square) { "painted" } else { "blank" }
  "Column {board.x(square)}, row {board.y(square)}, {if board.is_on_rim(square) { "frame" } else { paint }}"
}

pub view Easel() {
  // Where the keyboard draws.
  var cursor: Square = board.at(9, 9)

  fn press_key(event: KeyEvent) {
    if event.key == " " or event.key == "Enter" {
      studio.mark(@cursor, @cursor)
    } else {
      direction = direction_of(event) else return
      ahead = board.step(@cursor, direction) else @cursor
      if event.shift { studio.mark(@cursor, ahead) }
      @cursor = ahead
    }

    event.prevent_default()
  }

  <svg
    id="board"
    viewBox="0 0 {board.side} {board.side}"
    role="application"
    aria-label="Drawing board. The arrow keys move, and Space uses the tool."
    tabindex="0"
    on.mount={studio.finish_stroke()}
    on.keydown={press_key(event)}
    on.pointerdown={if event.button == 0 { studio.begin_stroke(event.id, square_under(event)) }}
    on.pointermove={
      if is_hovering(event) { studio.end_stroke(event.id) }
      studio.continue_stroke(event.id, square_under(event))
    }
    on.pointerup={studio.end_stroke(event.id)}
    on.pointercancel={studio.cancel_stroke(event.id)}
  >
    <defs>
      <pattern id="ruling" width="1" height="1" patternUnits="userSpaceOnUse">
        <path class="ruling" d="M0 0H1V1H0Z"/>
      </pattern>
      <pattern
        id="hatching"
        width=".25"
        height=".25"
        patternUnits="userSpaceOnUse"
        patternTransform="rotate(45)"
      >
        <rect class="hatch" width=".09" height=".25"/>
      </pattern>
    </defs>
    <rect class="frame" width={board.side} height={board.side}/>
    <rect class="paper" x="1" y="1" width={board.side - 2} height={board.side - 2}/>
    <path class="paint" d={paths.squares(board, studio.draft.painted_squares())}/>
    <path class="hard" d={paths.squares(board, studio.draft.hard_squares())} fill="url(#hatching)"/>
    <rect width={board.side} height={board.side} fill="url(#ruling)"/>
    <Detours/>
    <DoorMark door={studio.draft.entrance} is_exit={false}/>
    <DoorMark door={studio.draft.exit} is_exit={true}/>
    <rect class="cursor" x={board.x(@cursor)} y={board.y(@cursor)} width="1" height="1"/>
  </svg>
  <span class="sr-only" role="status">{describe(@cursor)}</span>
}

// There's a dot on each cell of the route that's outside the picture.
view Detours() {
  puzzle = studio.puzzle else return
  grid = puzzle.maze.grid
  detours = puzzle.detours()

  <g
    class="detours"
    class.stale={studio.draft != studio.design}
    transform="scale({F64(board.side) / F64(grid.side)})"
  >
    <path class="approaches" d={paths.dots(grid, detours.approaches)}/>
    <path class="links" d={paths.dots(grid, detours.links)}/>
  </g>
}

view DoorMark(door: Door, is_exit: Bool) {
  heading = if is_exit { door.edge } else { opposite(door.edge) }
  square = door.square()

  <g
    class={if is_exit { "door exit" } else { "door entrance" }}
    transform="translate({board.x(square)}.5 {board.y(square)}.5) rotate({Int(heading) * 90})"
  >
    <rect x="-.5" y="-.5" width="1" height="1" rx=".2"/>
    <path d="M0 .26V-.26M-.22 -.04L0 -.26L.22 -.04"/>
  </g>
}
