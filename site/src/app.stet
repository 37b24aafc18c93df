import widgets/tabs
import ./draw { DrawScreen }
import ./printing { PrintScreen, Printout }
import ./solve { SolveScreen }
import ./studio

table Screen | label: Str {
  draw       | "Draw"
  solve      | "Solve"
  print      | "Print"
}

var screen = Screen.draw

view Page() {
  <div class="page">
    <header class="masthead">
      <Brand/>
      <tabs.Tabs
        id="screens"
        aria-label="Screens"
        items={Screen.all}
        selected={@screen}
        on.select={@screen = value}
      >
        view label(item) { {item.label} }
      </tabs.Tabs>
    </header>
    <main>
      <tabs.Panel id="screens"><CurrentScreen/></tabs.Panel>
    </main>
    if studio.puzzle is some(puzzle) {
      <Printout puzzle={puzzle} title={printing.heading} shown={printing.pages}/>
    }
  </div>
}

view Brand() {
  <div class="name">
    <svg viewBox="0 0 24 24" aria-hidden="true">
      <rect width="24" height="24" rx="5"/>
      <path d="M0 6H18V18H6V12H12"/>
    </svg>
    <hgroup>
      <h1>"Hidden Picture Maze"</h1>
      <p>"The only way through draws your picture."</p>
    </hgroup>
  </div>
}

view CurrentScreen() {
  match (@screen, studio.puzzle) {
    (:draw, _) => <DrawScreen/>
    (:solve, some(puzzle)) => <SolveScreen puzzle={puzzle}></SolveScreen>
    (:print, some(puzzle)) => <PrintScreen puzzle={puzzle}/>
    (_, none) => <NothingYet/>
  }
}

view NothingYet() {
  <div class="empty">
    <p>"There’s no maze yet, because nothing is painted."</p>
    <button class="primary" on.click={@screen = :draw}>"Paint a picture"</button>
  </div>
}
