import icons { Icon }
import site
import widgets/tabs
import widgets/toasts
import widgets/tooltips
import ./draw { DrawScreen }
import ./keys
import ./printing { PrintScreen, Printout }
import ./rules/code
import ./sharing { CopyLink }
import ./solve { SolveScreen }
import ./studio

// The built page works in any folder of a site.
const config = site.Config { base: "./" }

table Screen | label: Str {
  draw       | "Draw"
  solve      | "Solve"
  print      | "Print"
}

var screen = Screen.draw

view Page() {
  <div
    class="page"
    on.keydown={if @screen == :draw and not sharing.is_guest { keys.run_shortcut(event) }}
  >
    if sharing.is_guest { <GuestPage/> } else { <MakerPage/> }
    <keys.Help/>
    <toasts.ToastList/>
    <tooltips.Tooltips/>
  </div>
}

view MakerPage() {
  <header class="masthead">
    <Brand tagline="The only way through draws your picture."/>
    <tabs.Tabs
      id="screens"
      aria-label="Screens"
      items={Screen.all}
      selected={@screen}
      on.select={@screen = value}
      on.pointerup={await focus_maze()}
    >
      view label(item) { {item.label} }
    </tabs.Tabs>
    <button
      class="ghost icon"
      aria-label="Help"
      data-tip="How it works"
      on.click={keys.open_help()}
    >
      <Icon name={icons.circle_question_mark}/>
    </button>
  </header>
  <main>
    <tabs.Panel id="screens"><CurrentScreen/></tabs.Panel>
  </main>
  if studio.puzzle is some(puzzle) {
    <Printout puzzle={puzzle} title={printing.heading} shown={printing.pages}/>
  }
}

// After a click on Solve, the arrow keys should move through the maze, and not on to the next tab.
// A tab keeps its click to itself, so this starts at the release, and waits for the click to pass.
fn focus_maze() {
  _ = await Window.next_frame()
  if @screen == :solve and studio.puzzle is not none { Window.focus("game") }
}

// Someone who follows a link sees no board and no answer, and their own design is left alone.
view GuestPage() {
  <header class="masthead">
    <Brand tagline="Someone has hidden a picture for you."/>
    <a class="button" href="./"><Icon name={icons.paintbrush}/>"Make your own"</a>
  </header>
  if sharing.gift is some(puzzle) {
    <main on.mount={Window.focus("game")}>
      <SolveScreen puzzle={puzzle}>
        <button on.click={Window.print()}><Icon name={icons.printer}/>"Print this maze"</button>
      </SolveScreen>
    </main>
    <Printout puzzle={puzzle} title={printing.usual_heading} shown={:maze}/>
  } else {
    <main class="empty">
      <p role="alert">
        "This link has no maze in it. It may have been cut short, so ask for it again."
      </p>
    </main>
  }
}

view Brand(tagline: Str) {
  <div class="name">
    <img src="icon.svg" alt=""/>
    <hgroup>
      <h1>"Hidden Picture Maze"</h1>
      <p>{tagline}</p>
    </hgroup>
  </div>
}

view CurrentScreen() {
  match (@screen, studio.puzzle) {
    (:draw, _) => <DrawScreen/>
    // The key drops the zoom if another tab changes the design.
    (:solve, some(puzzle)) => <SolveScreen key={code.encode(puzzle.design)} puzzle={puzzle}>
      <CopyLink design={puzzle.design}/>
    </SolveScreen>
    (:print, some(puzzle)) => <PrintScreen puzzle={puzzle}/>
    (_, none) => <NothingYet/>
  }
}

view NothingYet() {
  <div class="empty">
    <p>"There’s no maze yet, because nothing is painted."</p>
    <button class="primary" on.click={@screen = :draw}>"Paint a picture"</button>
  </div>
}
