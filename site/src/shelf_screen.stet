// The screen that lists the kept mazes.
import ./keeping
import ./printing
import ./rules/design { Design, board }
import ./rules/paths
import ./rules/shelf { Entry, capacity }

pub view ShelfScreen() {
  <div class="shelf-room">
    <section id="shelf" aria-label="Your shelf" tabindex="-1">
      <header>
        <h2>"Your shelf"</h2>
        <span class="muted">"{keeping.shelf.entries.size} of {capacity}"</span>
      </header>
      if keeping.shelf.entries.is_empty() {
        <p class="empty">"Your shelf is empty. On Draw, press Keep to put a maze here."</p>
      } else {
        <ul class="mazes">
          for entry in keeping.shelf.entries { <Card entry={entry}/> }
        </ul>
      }
    </section>
  </div>
}

view Card(entry: Entry) {
  <li class="card" id="maze-{entry.number}">
    if entry.kept is some(kept) {
      <Thumbnail design={kept.design}/>
      <div class="title">
        <h3>"Maze {entry.number}"</h3>
        <span class="badge">{kept.design.detail.label}</span>
      </div>
      <p class="heading">{printing.title_for(kept.heading)}</p>
    } else {
      <p class="damaged" role="alert">
        "Maze {entry.number} can’t be read. It has been left as it is."
      </p>
    }
  </li>
}

// It shows the picture and not the maze, which couldn't be made out at this size.
view Thumbnail(design: Design) {
  <svg class="thumbnail" viewBox="0 0 {board.side} {board.side}" aria-hidden="true">
    <path class="paint" d={paths.squares(board, design.painted_squares())}/>
    <path class="hard" d={paths.squares(board, design.hard_squares())}/>
  </svg>
}
