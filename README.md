# Hidden Picture Maze

Paint a silhouette, and get a maze whose only way through draws it. It's a web page with no server,
written in Stet. Stet's pages are experimental, and this one has only been tried in Chromium.

- **Draw.** Paint on the board, or start from a ready-made picture, and drag the two arrows to where
  the maze should start and end. Dots show where the route will leave the shape: gray for the way in
  and out, and pink for links. Brush *Harder* over any area for more twists and wrong turns. The
  maze is 40 cells across, or 80 with *Fine*. Press `?` for the keys.
- **Solve.** Trace it with a mouse, a finger or the arrow keys, or copy a link that opens it unsolved.
- **Print.** The maze and its answer each get a page. A line by the button says to choose one-sided
  printing, which keeps them on separate sheets.
- **Shelf.** *Keep*, on Draw, puts a maze here under a number. Open it, solve it, or tick several and
  print them as a booklet, on one side of the paper or both. Below are the last five pictures that
  were replaced on the board.

The design, the shelf, the earlier pictures and *Both sides of the paper* are kept in the browser,
and are the same in every tab, though a crash can lose the latest drawing. The heading on Print, the
trail in each maze, and the screen or the kept maze that's showing are kept for as long as their tab
is open, even through a reload. Undo's history and the mazes' ticks aren't. If a kept maze has been
removed, a reload shows Shelf. A new tab, and *Make your own*, start on Draw.

    stet run --watch     # serves it at http://127.0.0.1:8080
    stet test --scripts  # needs Node 22.15 or later, and Chromium
    stet prove
    stet release         # writes the site to site/dist

## The rules

1. There's exactly one route from the entrance to the exit.
2. Every cell can be reached.
3. The route fills the painted shape, and leaves it only along the links and approaches that the
   board shows.
4. Links and approaches are thin.

Every maze that's shown or printed keeps those four. These must always hold too:

- A number always means the same maze, wall for wall: the one in the preview when she kept it. Its
  answer is that maze's route, and only Remove takes it off the shelf.
- With the printer set as the page says, no sheet has both a maze to solve and an answer, even on
  opposite sides, and the button counts the sheets.
- Each page fits one side of the paper, with its whole heading, maze and last line, at scales from 50
  to 200% and margins up to an inch. The maze shrinks if it has to.
- *Both sides of the paper* changes no maze, and leaves out no maze or answer.
- Only a press that's meant for the board draws on it. A double click or tap on anything that leads
  to Draw does just what a single one does.
- In any window of at least 640 by 360, the whole maze can be in sight together with Hint and the zoom
  buttons, and so can the whole board. It may take a scroll to get there.
- Saved designs, shared links and kept mazes keep their mazes. The first two hold no walls, so the
  generator mustn't change.

**Checked on every maze.** The code that builds a maze isn't proved. It proposes one, and a small
check tests it before anything is drawn. The check is that the passages form a tree, and that the
route runs through it from one chosen door to the other, covers all the paint, and is thin outside
it. If a maze ever fails, the page says so, and doesn't show or print it. The design can still be
shuffled, changed, undone or cleared.

**Proved.** The only way to make a maze is to pass that check. For every maze that does:

- Its route goes from the entrance to the exit by open passages, without visiting a cell twice, and
  no other way does that.
- There's a way from the entrance to each cell.
- The route's cells are exactly the painted ones, plus those listed as links and approaches, and
  none of those is painted. A link has paint before and after it on the route, and an approach
  doesn't.
- Links and approaches never fill a patch of three cells by three.
- Between two cells, a wall stands exactly where there's no passage. The rim has just two gaps, at
  the two ends of the route, and each is in the square where its door was put.
- The lines that are worked out for drawing it cover those walls, and nothing else.
- A hint lands on the route. That it leads onward is only tested.

It's also proved that:

- A passage only joins cells that share a side, and each square of the board stands for just the
  cells under it.
- The board is given just the painted squares to color. The frame is never painted, and the two doors
  never share a square.
- If a kept maze is read back as it was saved, and passes the check, it has the same walls and route.
  That it does come back, and does pass, is only tested.
- The shelf lists every saved maze that it's given, in order of number.
- A design is given a number unless it's on the shelf already, or the shelf holds 40. That number is
  higher than any that's on the shelf or recorded as used.
- A booklet has the chosen mazes in order, and then their answers in the same order, four to a page.
- *Both sides of the paper* keeps those pages, two to a sheet. It adds one page, and only where an odd
  number of mazes is followed by answers.
- No sheet of a booklet has a maze on one side and an answer on the other. That holds with the printer
  set as the booklet asks, and with either setting if it asks for none. It takes for granted that each
  page fits on one side. That, and what the Print screen asks for, are only tested.
- Remove only acts after a yes to a question. That it takes the maze that was asked about, and that
  nothing else takes one off the shelf, are only tested.
- The check never crashes, however bad a maze it's given. The rest is proved of code that doesn't
  crash or hang.

The proofs stop short of the screen, the paper and the browser's storage. Drawing the mazes, turning
the ticks into a booklet, showing its count of sheets and its line, and saving and loading the shelf
and its used numbers are only tested.

**Only tested:**

- That building always succeeds, since a check that refused every maze would keep the proofs true.
  The tests try scattered paint, regular patterns and awkward designs. If the random search finds no
  thin path, a longer one is laid out by rule, and that's tried from every pair of doors.
- That links are short. On scattered paint, the route strays no further than it would by going out
  and back over each gap between the paint and the doors, with two squares to spare. A dense, twiggy
  shape can go a little over that, and the path that's laid out by rule can go well over.
- That a design keeps its maze from one version of the page to the next, for three designs.
- That the page shows what's proved. For generated designs and the ready-made pictures, page tests
  read the walls back from the SVG, and solve them with code of their own, from the board's entrance
  to its exit. They compare that route with the drawn answer and the board's paint and dots. For one
  picture, they compare the printed sheets with the preview.
- That the maze and its answer each get one page, and that the maze's has none of the route on it.
  test/sheets.mjs prints PDFs on four sizes of paper. It prints booklets too, and one of forty fine
  mazes on Letter.
- That each page fits one side. test/fitting.mjs prints each kind of page on Letter, A4 and A5, across
  those scales and margins, under headings of up to 60 Ws.
- That the printer gets the pages that the button counted. On A4 and Letter, test/sheets.mjs prints
  booklets with *Both sides of the paper* on and off, and compares them page by page. No real printer
  has been tried.
- That a kept maze's number is apart from "I found", and that the maze is as large as one without a
  number.
- That the shelf and the booklet show the walls that the preview had, and the route through them.
- Which pictures are listed as earlier ones, and what happens when storage is full or damaged.
- That a reload returns each tab to its screen, and never shows Draw on the way.
- That a double click or tap does no more than a single one. test/double_clicks.mjs tries the ways to
  Draw, with the board or one of its controls coming under the pointer.
- That the maze and the board fit the window. test/windows.mjs tries 126 sizes, with a mouse and with
  a touch screen.
- That tabs don't undo each other, and that both lists outlast the browser. test/shelf.mjs has two
  real tabs press Keep at the same moment, and then closes Chromium and opens it again.
- What the page does with a maze that fails. Page tests propose bad ones. If the generator itself
  panics, the maze is left blank, and test/panic.mjs checks that Undo and Clear still work.
- That the picture is disguised, on the ready-made pictures. Its corridors turn about as often as
  those round it, and its walls are as dense, to within 5 in 100. At most 90% of its outline is
  wall, or 75% if it's brushed, and the longest straight wall on it averages at most 13 cells.
- That brushed areas have more corners and forks, on the same pictures.
- The tools, undo, tracing, zooming, saving and shared links. test/mouse.mjs tries drags whose
  release is lost, and test/clipboard.mjs a browser that won't copy.

## Limits

The owner has chosen to leave the first five, which REVIEWS.md numbers 3, 4, 5, 6 and 8.

- **Opening the oldest of five earlier pictures can drop it from the list,** to make room for the one
  that it replaces. After an Undo and a reload, it's then lost.
- **In a dark high-contrast theme, the maze's walls can hardly be seen.**
- **If the browser crashes or is killed, up to a minute of drawing can be lost,** without a word. Kept
  mazes aren't.
- **On a phone, a pinch that starts near the pink dot moves the dot,** and doesn't zoom. The zoom
  buttons still work.
- **A heading in Hebrew, or another script that runs right to left, has its last mark at the wrong
  end.**
- **A page is only known to fit one side at scales from 50 to 200%, and with margins up to an inch.**
- **The page can't see the printer.** The browser's own Print on Draw or Solve, or on Shelf with
  nothing ticked, has no line to warn her, and needs one-sided printing too. Where a button has no line
  by it, it counts a sheet for each page.
- **A window under 640 by 360 may not show the whole maze** together with its buttons.
- **If the browser won't store a tab's screen, a reload can't go back to it,** and may show Draw.
- **On a badly overloaded machine, two tabs that Keep at the same moment can get the same number,** and
  one of the mazes is then lost. It takes a tab that's over a fifth of a second late in hearing of the
  other's save.

## The shelf

- **Keep** shelves a copy of the design, with the present heading, and says its number. Numbers count
  up from 1 and are never used again. It refuses, and says why, if the design has no maze, if that
  very design is there already, if the shelf holds 40, or if the browser won't store it. Nothing is
  dropped to make room.
- **Open** copies a design to the board, as one step for Undo. **Solve** has its own trail, and
  leaves the board alone. **Remove** asks first. A kept maze's heading can be edited.
- **Earlier pictures** are the last five designs that Clear, a ready-made picture or Open replaced,
  newest first. One that's blank, on the shelf, or a ready-made picture with its paint and brushing
  unchanged isn't added. One that's already listed moves to the front.
- No tab undoes what another has kept. An entry that can't be read is reported, isn't written over,
  and leaves the others usable.
- **The booklet** has the ticked mazes by number, one to a page, and then their answers, four to a
  page. A maze that fails its check is left out with its answer, and the screen says which.
- ***Both sides of the paper*** is off at first, and each page is then a sheet. When it's on, the
  pages go front, back, front, back, and the answers start on a front. The preview shows each sheet's
  two sides together, with labels that aren't printed. The box is for the booklet alone.
- **A line by the booklet's button** says what to choose in the printer's dialog: two-sided if the box
  is on, and one-sided if it's off and there are both mazes and answers. It isn't printed. An empty
  booklet has no line, since the browser's Print may then give the board's maze and its answer.
- **A kept maze's number** is printed apart from "I found", and takes no room from the maze.
- **The browser's Print** gives the booklet on Shelf, if anything is ticked, and a kept maze's sheet
  alone while it's being solved. Otherwise it gives the board's sheets.
- Someone who follows a link sees no shelf.

## Choices that the brief left open

The owner has settled the first seven.

- **The disguise stays as it is.** Bold shapes are hard to make out, though their outline is 80 to
  90% wall, where the rest of the maze is just under half. At *Roomy*, a stroke that's one square
  wide shows as long straight corridors, and brushing just the picture gives it its own texture.
- ***Harder* stays as it is.** Inside the shape it adds corners, but no choices. Along the outline of
  a ready-made picture, it turns about 22 wrong turns of 50 cells each into 53 of 20.
- **One piece may have a link.** Some shapes can't be filled without one. At *Roomy*, about 1 thin
  scribble in 5 gets a link of a few cells, which the board shows.
- **A link's length has no limit.** The check only limits its width.
- **Answers never go on a maze's back.** On both sides of the paper, the back of an odd last maze is
  left without one, and the answers start on a new sheet.
- **Every drag on the board is a stroke,** even a pinch or a swipe that was meant to scroll.
- **A saved design that can't be read gives the cat.** It's set aside in the browser's storage, as
  `design.unread`.
- The outer ring of the board is a frame for the doors, and takes no paint. That leaves the route a
  way round any picture.
- A link is one cell wide, or two where the route has to go out and back. To change a link, shuffle,
  move a door, or paint a bridge of your own.
- Undo in the middle of a stroke takes that stroke back. Any other change in that tab, the help or
  another screen ends it, and keeps what was drawn.
- A press counts as the second half of a double click if it's within 40 pixels and three quarters of
  a second of a click that led to Draw, or that closed the help or a notice over it. It does nothing.
  A press anywhere else works at once.
- A shared link holds the design and not the walls, so a change to the generator would hide the same
  picture in another maze. A link has its own trail, so it opens unsolved even for its maker.
- The shelf saves each maze's passages beside its design, and checks them again before it shows
  them. So it needs no generator, though Open and a copied link still do. Forty fine mazes take about
  270 KB. On a desktop the shelf then opens in about 30 ms, or 130 ms if they're all ticked.
- A browser has no lock on its storage, so Keep waits a fifth of a second before it says the number.
  If another tab has taken that number meanwhile, it takes the next.
- A kept maze that can't be read counts as one of the 40, and Remove can take it off. An earlier
  picture that can't be read doesn't count as one of the five, and is never dropped.
- Opening or keeping an earlier picture doesn't itself take it off the list, though the picture that
  Open replaces can push it off (see Limits). If it's still listed, it moves to the front when it's
  next replaced. A design with brushing but no paint counts as blank.
- If every ticked maze fails its check, the browser's Print gives an empty sheet, and not the board's.
- The back that's left between the mazes and the answers says "The answers start on the next sheet."
  A printer may skip a page that's quite empty, which would put the answers there after all. A bare
  back at the very end shows in the preview, and isn't sent to the printer.

## The code

site/src/rules has no vars or views. A maze is made in this order:

| File | What it does |
|-|-|
| spine.stet | Finds a line of two-by-two blocks from door to door. |
| filling.stet | Bulges a path out from that line into all the paint, adding links where it must. |
| threading.stet | Tries several spines, and keeps a thin path that strays least, or else lays one out by rule. |
| stirring.stet | Cuts and splices the path inside the picture, so that it winds irregularly. |
| dead_ends.stet | Digs out the rest. |
| maze.stet, puzzle.stet | Check the result, and hold the claims. |
| paths.stet | Turns its walls into strokes, and writes the SVG paths. |

The shelf's rules are beside those, in plan.stet, shelf.stet, earlier.stet and booklet.stet.

The views are in site/src, and studio.stet has the design that's being edited. building.stet asks
for each maze through a port, so that a test can propose a bad one. keeping.stet saves the shelf,
remembering.stet saves the earlier pictures, and binding.stet has the ticks and the booklet's
settings. place.stet saves which screen a tab is on, and shield.stet keeps double clicks off Draw.

The page uses Stet's look, icons, tabs, dialog, toasts, tooltips, shortcuts, extra/undo and
extra/zoomable. The drawing board isn't zoomable, since every drag there is a stroke. It doesn't use
widgets/menus, because each choice is small enough to show at once. Nor does it use extra/data_table,
since the shelf is a set of picture cards in one fixed order, with no columns to sort or filter.
