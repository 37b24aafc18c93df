// The whole page: its masthead, and the screen and the printout for the place where this tab is.
import browser
import icons { Icon }
import site
import widgets/dialog
import widgets/tabs
import widgets/toasts
import widgets/tooltips
import ./binding
import ./booklet_panel { BookletSides }
import ./building { Builder, RealBuilder }
import ./draw { DrawScreen }
import ./heading
import ./keeping
import ./kept_game { KeptGame, KeptPrintout }
import ./keys
import ./paper { LooseSides, Printout }
import ./place { Screen }
import ./print_screen { ChosenSides, PrintScreen }
import ./rules/code
import ./rules/design { Design }
import ./sharing { CopyLink }
import ./shelf_screen { ShelfScreen }
import ./shield
import ./solve { SolveScreen, focus_maze, focus_maze_if_one_comes }
import ./studio

// The built page works in any folder of a site.
const config = site.Config { base: "./" }

with Builder = RealBuilder {}

// Whatever removes a maze has asked first.
claim before keeping.remove(_) { dialog.confirm returned true }

fn show(chosen: Screen) {
  studio.finish_stroke()
  place.go_to(:screen(chosen))
}

fn open_on_board(design: Design) {
  studio.open(design)
  show(:draw)
  Window.focus("board")
}

view Page() {
  <div
    class="page"
    on.mount={shield.watch_clicks()}
    on.keydown={
      if place.current == :screen(:draw) and not sharing.is_guest { keys.run_shortcut(event) }
    }
  >
    if sharing.is_guest { <GuestPage/> } else { <MakerPage/> }
    <keys.Help/>
    <dialog.ConfirmDialog/>
    <toasts.ToastList/>
    <tooltips.Tooltips/>
  </div>
}

view MakerPage() {
  <header class="masthead">
    <Brand tagline="The only way through draws your picture."/>
    <ScreenTabs/>
    <button
      class="ghost icon"
      aria-label="Help"
      data-tip="How it works"
      on.click={keys.open_help()}
    >
      <Icon name={icons.circle_question_mark}/>
    </button>
  </header>
  <main on.mount={await focus_maze_if_one_comes()}>
    <tabs.Panel id="screens">
      match place.current {
        :screen(:draw) => <DrawScreen/>
        :screen(:solve) => <SolveTheBoard/>
        :screen(:print) => <PrintTheBoard/>
        :screen(:shelf) => <ShelfScreen on.open={open_on_board(value)}/>
        :kept_maze(number) => <KeptGame number={number}/>
      }
    </tabs.Panel>
  </main>
  <MakerPrintout/>
}

view MakerPrintout() {
  match place.current {
    :kept_maze(number) => <KeptPrintout number={number}/>
    :screen(:shelf) if not binding.ticked.is_empty() => <Printout><BookletSides/></Printout>
    else => if studio.puzzle is some(puzzle) { <Printout><ChosenSides puzzle={puzzle}/></Printout> }
  }
}

view ScreenTabs() {
  live selected = place.current.selected_screen()

  // A click on the selected tab leads to its screen like any other, as from a kept maze to Shelf.
  // The widget sends no `select` for that, and keeps its clicks to itself, so this is done at the
  // release. The arrow keys don't come here, and so leave the focus on the tabs.
  fn release() {
    place.go_to(:screen(@selected))
    await focus_maze_if_one_comes()
  }

  <tabs.Tabs
    id="screens"
    aria-label="Screens"
    items={Screen.all}
    selected={@selected}
    on.select={show(value)}
    on.pointerup={await release()}
  >
    view label(item) { {item.label} }
  </tabs.Tabs>
}

// Someone who follows a link sees no board and no answer, and their own design is left alone.
view GuestPage() {
  // Any other path would load the page again, and so lose the shield against a double click.
  var makers_address = Href.on_this_site(window.location.pathname) else "./"

  <header class="masthead">
    <Brand tagline="Someone has hidden a picture for you."/>
    <a class="button" href={@makers_address} on.click={show(:draw)}>
      <Icon name={icons.paintbrush}/>"Make your own"
    </a>
  </header>
  if sharing.gift is some(puzzle) {
    <main on.mount={focus_maze()}>
      <SolveScreen puzzle={puzzle} owner="link">
        <button on.click={Window.print()}><Icon name={icons.printer}/>"Print this maze"</button>
      </SolveScreen>
    </main>
    <Printout><LooseSides puzzle={puzzle} title={heading.usual} shown={:maze}/></Printout>
  } else {
    <main class="empty">
      <p role="alert">
        "This link has no maze in it. It may have been cut short, so ask for it again."
      </p>
    </main>
  }
}

view Brand(tagline: Str) {
  <div class="name">
    <img src="icon.svg" alt=""/>
    <hgroup>
      <h1>"Hidden Picture Maze"</h1>
      <p>{tagline}</p>
    </hgroup>
  </div>
}

view SolveTheBoard() {
  if studio.puzzle is some(puzzle) {
    // The key drops the zoom if another tab changes the design.
    <SolveScreen key={code.encode(puzzle.design)} puzzle={puzzle} owner="own">
      <CopyLink design={puzzle.design}/>
    </SolveScreen>
  } else {
    <NoMaze/>
  }
}

view PrintTheBoard() {
  if studio.puzzle is some(puzzle) { <PrintScreen puzzle={puzzle}/> } else { <NoMaze/> }
}

view NoMaze() {
  <div class="empty">
    if studio.design.is_blank() {
      <p>"There’s no maze yet, because nothing is painted."</p>
      <button class="primary" on.click={show(:draw)}>"Paint a picture"</button>
    } else {
      <p role="alert">"This maze didn’t come out right."</p>
      <button class="primary" on.click={show(:draw)}>"Back to the picture"</button>
    }
  </div>
}
