// The screen that lists the kept mazes.
import icons { Icon }
import widgets/dialog
import widgets/toasts
import ./binding
import ./booklet_panel { BookletPanel }
import ./heading { HeadingField }
import ./keeping
import ./kept_game { solve_kept_maze }
import ./remembering
import ./rules/design { Design, board }
import ./rules/paths
import ./rules/shelf { Entry, capacity }

pub view ShelfScreen(on.open: Design) {
  <div class="shelf-room">
    <section id="shelf" aria-label="Your shelf" tabindex="-1">
      <header>
        <h2>"Your shelf"</h2>
        <span class="muted">"{keeping.shelf.entries.size} of {capacity}"</span>
        if not keeping.shelf.entries.is_empty() {
          <button class="link" on.click={Window.focus("booklet-form")}>"Go to the booklet"</button>
          <label>
            <input
              type="checkbox"
              checked={binding.are_all_ticked}
              on.change={binding.tick_all(checked)}
            />
            "Tick all"
          </label>
        }
      </header>
      if keeping.shelf.entries.is_empty() {
        <p class="empty">"Your shelf is empty. On Draw, press Keep to put a maze here."</p>
      } else {
        <ul class="mazes">
          for entry in keeping.shelf.entries { <Card entry={entry} on.open={on.open(value)}/> }
        </ul>
      }
    </section>
    <EarlierPictures on.open={on.open(value)}/>
    <BookletPanel/>
  </div>
}

view EarlierPictures(on.open: Design) {
  <section id="earlier" aria-label="Earlier pictures">
    <header><h2>"Earlier pictures"</h2></header>
    if remembering.pictures.is_empty() {
      <p class="muted">
        "When you clear a picture of your own, or open another, it’s listed here."
      </p>
    } else {
      <ul class="pictures">
        for i, listed in remembering.pictures {
          <li>
            <Thumbnail design={listed.design}/>
            <button aria-label="Open earlier picture {i + 1}" on.click={on.open(listed.design)}>
              "Open"
            </button>
          </li>
        }
      </ul>
    }
    if remembering.unreadable_count > 0 {
      count = remembering.unreadable_count.with_noun("earlier picture", "earlier pictures")
      <p class="trouble" role="alert">"{count} can’t be read, and won’t be written over."</p>
    }
  </section>
}

view Card(entry: Entry, on.open: Design) {
  var is_heading_refused = false

  <li class="card" id="maze-{entry.number}">
    if entry.kept is some(kept) {
      <Thumbnail design={kept.design}/>
      <div class="title">
        <h3>
          <label>
            <input
              type="checkbox"
              checked={binding.ticked.has(entry.number)}
              on.change={binding.tick(entry.number, checked)}
            />
            "Maze {entry.number}"
          </label>
        </h3>
        <span class="badge">{kept.design.detail.label}</span>
      </div>
      <HeadingField
        aria-label="Heading of Maze {entry.number}"
        text={kept.heading}
        on.retype={@is_heading_refused = not keeping.set_heading(entry.number, value)}
      />
      if @is_heading_refused {
        <p class="trouble" role="alert">"This browser wouldn’t store the new heading."</p>
      }
    } else {
      <p class="trouble" role="alert">
        "Maze {entry.number} can’t be read. It has been left as it is."
      </p>
    }
    <div class="deeds">
      if entry.kept is some(kept) {
        <button aria-label="Open Maze {entry.number}" on.click={on.open(kept.design)}>
          <Icon name={icons.paintbrush}/>
          "Open"
        </button>
        <button
          id="solve-{entry.number}"
          aria-label="Solve Maze {entry.number}"
          on.click={solve_kept_maze(entry.number)}
        >
          <Icon name={icons.route}/>
          "Solve"
        </button>
      }
      <button
        class="ghost"
        aria-label="Remove Maze {entry.number}"
        on.click={ask_to_remove(entry.number)}
      >
        <Icon name={icons.trash_2}/>
        "Remove"
      </button>
    </div>
  </li>
}

action ask_to_remove(number: Int) {
  skip if running

  is_sure = await dialog.confirm(
    "Remove Maze {number}?",
    detail: "Its answer goes too, and this can’t be undone.",
    accept: "Remove",
    is_destructive: true,
  )
  if is_sure and not keeping.remove(number) {
    toasts.show("This browser wouldn’t let Maze {number} be removed.", kind: :warning)
  }
}

// It shows the picture and not the maze, which couldn't be made out at this size.
view Thumbnail(design: Design) {
  <svg class="thumbnail" viewBox="0 0 {board.side} {board.side}" aria-hidden="true">
    <path class="paint" d={paths.squares(board, design.painted_squares())}/>
    <path class="hard" d={paths.squares(board, design.hard_squares())}/>
  </svg>
}
