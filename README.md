# Hidden Picture Maze

This web page turns a silhouette that you paint into a maze whose only way through draws that
picture. A parent can print the maze for a child, who finds the picture by coloring in the path.

The page has no server. It's written in Stet, whose web pages are experimental, and it has only been
tried in Chromium.

## Print your first maze

You need Stet, and Node 22.15 or later. Start the page from this folder:

    stet run --watch

1. Open http://127.0.0.1:8080. The Draw screen has a cat on the board, and the cat's maze beside it.
2. Click the fish under the board, or click *Clear* and paint a shape of your own.
3. Go to the Print screen, and click *Print two sheets*.
4. Choose one-sided printing in the printer's dialog, and print. The first sheet has the maze, and
   the second has its answer.

On the Solve screen, you can trace the maze with a mouse, a finger or the arrow keys. On Draw, `?`
lists the keys, and *Keep* saves the maze to the Shelf screen, where you can print several as a
booklet.

The *route* is the way through a maze, between its two *doors*. It leaves the paint along
*approaches*, which lead to the doors, and *links*, which join parts of the picture. The board dots
those in gray and in pink. A *design* is all that you choose on Draw, from which a maze is built.

## What's proved

The code that builds a maze isn't proved, so every maze has to pass a small check. It's proved that
the check never crashes, and that there's no other way to make a maze. The rest is proved of code
that doesn't crash or hang:

- Every maze keeps the four numbered rules under [The maze](#the-maze), with the links and
  approaches that are worked out for the board. A link has paint before and after it on the route,
  and an approach doesn't.
- Passages only join cells that share a side, and a wall stands exactly where there's no passage.
  The rim has just two gaps, at the route's ends, in the squares where the doors were put. The lines
  that are worked out for drawing a maze cover its walls and nothing else.
- Each square of the board stands for just the cells under it, and the board is given just the
  painted squares to color. The frame is never painted, and the doors never share a square.
- A hint lands on the route.
- A kept maze that's read back as it was saved, and passes the check, has the same walls and route.
- The shelf lists every saved maze that it's given, by number. It numbers a design unless that's
  there already or the shelf is full, with a number above any that's listed or recorded as used.
- *Remove* only acts after a yes to a question.
- A booklet has the mazes that it's given, and their answers, in the order under
  [Printing](#printing), on one side of the paper or both. If each page fits one side, no sheet has
  both a maze and an answer, with the printer set as the booklet asks, or either way if it doesn't.

## What's only tested

The proofs stop short of the screen, the paper and the browser's storage, and everything else is
only tested. No real printer or phone has been tried.

- **Building succeeds** on scattered paint, regular patterns and awkward designs. A check that
  refused every maze would keep the proofs true. Three designs are held to their earlier mazes.
- **Links are short.** On scattered paint, the route strays no further than it would by going out
  and back over each gap between the paint and the doors, with two squares to spare.
- **The ready-made pictures are disguised.** Their corridors turn as often as those round them, and
  their walls are as dense, to within 5 in 100. At most 90% of an outline is wall, or 75% if it's
  brushed, and its longest straight wall averages at most 13 cells.
- **The page shows what's proved.** Tests read the drawn walls back, solve them with code of their
  own, and compare that route with the answer and the board.
- **The printer gets the ticked mazes or the board's, on the sheets that the button counted,** and
  each page fits one side. Scripts print PDFs at many sizes, scales and margins, and one booklet of
  forty fine mazes.
- **Saving works.** A kept maze comes back and passes its check, and *Remove* takes just the one
  that it asked about. Tests also try reloads, two tabs at once, and full or damaged storage.
- **The controls work,** a hint leads onward, and the layout fits 126 sizes of window.

## The rules

The rules in bold must always hold, within the [limits](#limits) below.

### The maze

1. **There's exactly one route from the entrance to the exit.**
2. **Every cell can be reached.**
3. **The route fills the painted shape, and leaves it only along the links and approaches that the
   board shows.**
4. **Links and approaches are thin, and never fill a patch of three cells by three.**

A maze is 40 cells across at *Roomy*, and 80 at *Fine*. A link is one cell wide, or two where the
route has to go out and back. If a maze fails its check, the page says so, and doesn't show or print
it. Its design can still be shuffled, changed, undone or cleared.

### Drawing

- Dragging the two arrows moves the doors. The board's outer ring is their frame, and takes no
  paint, which leaves the route a way round any picture.
- Brushing *Harder* over an area gives it more twists and wrong turns. To change a link, you can
  shuffle, move a door, or join the parts with paint.
- Every drag on the board is a stroke, even a pinch or a swipe that was meant to scroll.
- Undo in the middle of a stroke takes that stroke back. Any other change in that tab, the help or
  another screen ends the stroke, and keeps what was drawn.
- **Only a press that's meant for the board draws on it, and a double click or tap on anything that
  leads to Draw does just what a single one does.** A press does nothing if it's within 40 pixels
  and three quarters of a second of a click that led to Draw, or that closed the help or a notice
  over it. A press anywhere else works at once.

### Solving and sharing

- **In any window of at least 640 by 360, the whole maze can be in sight together with *Hint* and
  the zoom buttons, and the whole board can be in sight too.** It may take a scroll to get there.
- *Copy a link to this maze* gives an address to share. The maze there has its own trail, so it
  opens unsolved even for its maker. Whoever opens it sees no shelf.

### The shelf

- *Keep* shelves a copy of the design with the heading from Print, and says its number. It refuses,
  and says why, if the design has no maze, if that very design is there already, if the shelf holds
  40, or if the browser won't store it. Nothing is dropped to make room.
- **A number always means the maze that was in the preview when it was kept, wall for wall. Its
  answer is that maze's route, and only *Remove* takes it off the shelf.** Numbers count up from 1
  and are never used again, and no tab undoes what another has kept. The first of the
  [limits](#limits) is the one exception to all of this.
- *Keep* waits a fifth of a second before it says the number, since a browser has no lock on its
  storage. If it hears meanwhile that another tab took that number, it takes the next.
- *Open* copies a design to the board, as one step for Undo. *Solve* has its own trail, and leaves
  the board alone. *Remove* asks first. A kept maze's heading can be edited.
- *Earlier pictures* lists the last five designs that *Clear*, a ready-made picture or *Open*
  replaced, newest first. It doesn't add one that has no paint, that's on the shelf, or that's a
  ready-made picture with its paint and brushing unchanged. Opening or keeping a listed picture
  doesn't itself take it off the list, and it moves to the front when it's next replaced.

### Printing

- Print gives the maze and its answer a page each, and the maze's page has none of the route on it.
- The booklet has the ticked mazes by number, one to a page, and then their answers in the same
  order, four to a page. A maze that fails its check is left out with its answer, and the screen
  says which. A kept maze's number is printed apart from "I found", and takes no room from the maze.
- *Both sides of the paper* is for the booklet alone. It's off at first, and each page is then a
  sheet. When it's on, the pages go two to a sheet, and the preview shows each sheet's two sides
  together, with labels that aren't printed. **It changes no maze, and leaves out no maze or
  answer.**
- On both sides, the answers start on a front. If they follow an odd number of mazes, the last
  maze's back says "The answers start on the next sheet.", since a printer may skip an empty page. A
  bare back at the very end shows in the preview, and isn't sent to the printer.
- **With the printer set as the page says, no sheet has both a maze to solve and an answer, even on
  opposite sides, and the button counts the sheets.** A line by the button, which isn't printed,
  asks for two-sided printing if the booklet is on both sides, and otherwise for one-sided printing
  if there's both a maze and an answer. An empty booklet has no line. Where there's no line, the
  button counts a sheet for each page.
- **Each page fits one side of the paper, with its whole heading, maze and last line, at scales from
  50 to 200% and margins up to an inch.** The maze shrinks if it has to.
- The browser's own Print gives the booklet on Shelf if anything is ticked, or an empty sheet if
  every ticked maze fails its check. While a kept or shared maze is being solved, it gives that maze
  alone. Otherwise it gives the board's pages.

### What's saved

- The browser keeps the design, the shelf, the earlier pictures and *Both sides of the paper*, and
  they're the same in every tab.
- Each tab keeps the heading on Print, the trail in each maze, and the screen or kept maze that's
  showing, until it's closed. A reload goes back there without showing Draw on the way, or to Shelf
  if the kept maze has been removed. It loses Undo's history and the ticks. A new tab starts on
  Draw, and so does *Make your own*.
- **Saved designs, shared addresses and kept mazes keep their mazes.** Only a kept maze is saved
  with its passages. The others hold just a design, as do *Open* and an address that's copied from
  the shelf, so the generator mustn't change.
- A kept maze or an earlier picture that can't be read is reported, isn't written over, and leaves
  the others usable. Such a maze counts as one of the 40, and can be removed. Such a picture doesn't
  count as one of the five, and is never dropped.
- A saved design that can't be read gives the cat, and is set aside in the browser's storage as
  `design.unread`.

## Limits

- On a badly overloaded machine, two tabs that Keep at the same moment can get the same number, and
  one of the mazes is then lost. That takes a tab which hears of the other's save too late.
- If the browser crashes or is killed, up to a minute of drawing can be lost without a word. That
  doesn't affect kept mazes.
- Opening the oldest of five earlier pictures can drop it from the list, to make room for the one
  that it replaces. After an Undo and a reload, it's then lost.
- If the browser won't store a tab's screen, a reload can't go back to it, and may show Draw.
- The page can't see the printer. The browser's own Print gives no warning on Draw, on Solve, or on
  Shelf with nothing ticked, though it needs one-sided printing there too.
- Beyond the sizes that the rules give, a printed page may not fit one side, and a window may not
  show the whole maze with its buttons.
- A heading in Hebrew, or in another script that runs right to left, has its last mark at the wrong
  end.
- In a dark high-contrast theme, the maze's walls can hardly be seen.
- On a phone, a pinch that starts near the solver's pink dot moves the dot, and doesn't zoom. The
  zoom buttons still work.
- The disguise isn't perfect. Bold shapes are hard to make out, though their outline is 80 to 90%
  wall where the rest of the maze is just under half. At *Roomy*, a stroke that's one square wide
  shows as long straight corridors, and brushing just the picture gives it its own texture.
- Inside the shape, *Harder* adds corners but no choices. Along a ready-made picture's outline, it
  turns about 22 wrong turns of 50 cells each into 53 of 20.
- A shape in one piece may still need a link. At *Roomy*, about 1 thin scribble in 5 gets a short
  one.
- A link's length has no limit. A dense, twiggy shape can stray a little further than the tests
  allow for scattered paint, and a route that has to be laid out by rule can stray much further.

## Working on the code

    stet test --scripts  # runs the tests, which need Chromium
    stet prove           # proves the claims
    stet release         # writes the site to site/dist

The folder site/src/rules has no vars or views. It makes a maze in five steps:

1. spine.stet finds a line of two-by-two blocks from door to door, and filling.stet bulges a path
   out from it into all the paint.
2. threading.stet tries several spines, and keeps the thin path that strays least. If there's none,
   it lays one out by rule.
3. stirring.stet makes the path wind irregularly, and dead_ends.stet digs out the rest.
4. maze.stet and puzzle.stet check the result, and hold its claims.
5. paths.stet turns the walls into SVG paths.

The state and the views are in site/src, and each file begins by saying what it's for. Start with
app.stet, which draws the screen that place.stet says a tab is on.

The page tests share their steps in hands.tests. They read drawings back with reading.tests, which
must use none of the code that it checks. The scripts in test/ share test/support.

The page uses Stet's look, icons, tabs, dialog, toasts, tooltips, shortcuts, extra/undo and
extra/zoomable. The board isn't zoomable, since it needs every drag for drawing. The page doesn't
use widgets/menus, because each choice is small enough to show at once. Nor does it use
extra/data_table, since the shelf is a set of picture cards in one fixed order, with no columns to
sort or filter.
