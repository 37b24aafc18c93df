# Hidden Picture Maze

Paint a silhouette, and get a maze whose only way through draws it. It's a web page with no server,
written in Stet. Stet's pages are experimental, and this one has only been tried in Chromium.

- **Draw.** Paint on the board, or start from a ready-made picture, and drag the two arrows to where
  the maze should start and end. Dots show where the route will leave the shape: gray for the way in
  and out, and pink for links. Brush *Harder* over any area for more twists and wrong turns. The
  maze is 40 cells across, or 80 with *Fine*. Press `?` for the keys.
- **Solve.** Trace it with a mouse, a finger or the arrow keys, or copy a link that opens it unsolved.
- **Print.** The maze and its answer come out on separate sheets.

The design is kept in the browser.

    stet run --watch     # serves it at http://127.0.0.1:8080
    stet test --scripts  # needs Node 22.15 or later, and Chromium
    stet prove
    stet release         # writes the site to site/dist

## The rules

1. There's exactly one route from the entrance to the exit.
2. Every cell can be reached.
3. The route fills the painted shape, and leaves it only along the links and approaches that the
   board shows.
4. Links and approaches are thin.

**Checked on every maze.** The code that builds a maze isn't proved. It proposes one, and a small
check tests it before anything is drawn. The check is that the passages form a tree, and that the
route runs through it from one chosen door to the other, covers all the paint, and is thin outside
it. If a maze ever fails, the page says so, and doesn't show or print it. The design can still be
shuffled, changed, undone or cleared.

**Proved,** of every maze that passes that check, and there's no other way to make one:

- Its route goes from the entrance to the exit by open passages, without visiting a cell twice, and
  no other way does that.
- There's a way from the entrance to each cell.
- The route's cells are exactly the painted ones, plus those listed as links and approaches, and
  none of those is painted. A link has paint before and after it on the route, and an approach
  doesn't.
- Links and approaches never fill a patch of three cells by three.
- Between two cells, a wall stands exactly where there's no passage. The rim has just two gaps, at
  the two ends of the route, and each is in the square where its door was put.
- The strokes that are drawn for it cover those walls, and nothing else. The proof stops at the list
  of strokes, so writing them as SVG is only tested.
- A hint lands on the route.

It's also proved that:

- Neighbors are just the cells that share a side, and a square holds just the cells under it.
- The squares listed for the board to color are just the painted ones, the frame is never painted,
  and the two doors never share a square.
- The check never panics, however bad a proposal is. The other claims are about calls that return.

**Only tested:**

- That building always succeeds, since a check that refused every maze would keep the proofs true.
  The tests try generated designs and awkward ones, and a single longer run tried 60,000 more.
- That links are short. On generated designs, the route strays no further than it would by going out
  and back over each gap between the paint and the doors, with two squares to spare.
- That the page shows what's proved. For generated designs and the ready-made pictures, page tests
  read the walls back from the SVG, and solve them with code of their own, from the board's entrance
  to its exit. They compare that route with the drawn answer and the board's paint and dots. For one
  picture, they compare the printed sheets with the preview.
- That the maze and its answer each get one sheet, and that the maze's has none of the route on it.
  test/sheets.mjs prints PDFs on four sizes of paper.
- What the page does with a maze that fails. Page tests propose bad ones. If the generator itself
  panics, the maze is left blank, and test/panic.mjs checks that Undo and Clear still work.
- That the picture is disguised, on the ready-made pictures. Its corridors turn about as often as
  those round it, and its walls are as dense, to within 5 in 100. At most 90% of its outline is
  wall, or 75% if it's brushed, and the longest straight wall on it averages at most 13 cells.
- That brushed areas have more corners and forks, on the same pictures.
- The tools, undo, tracing, zooming, saving and shared links.

## Choices that the brief left open

- The outer ring of the board is a frame for the doors, and takes no paint. That leaves the route a
  way round any picture.
- A link is one cell wide, or two where the route has to go out and back. A thin, branching shape
  can need a short link even though it's all one piece. To change a link, shuffle, move a door, or
  paint a bridge of your own.
- The route fills the shape, so there's no room for wrong turns inside it. There, *Harder* only adds
  corners.
- The picture's outline is 80 to 90% wall, where the rest of the maze is just under half. Each
  opening in it is a wrong turn, and more of them would each be shorter. *Harder* opens more.
- A shared link holds the design and not the walls. A later version of the page would hide the same
  picture, but perhaps in another maze.

## The code

site/src/rules has no vars or views. A maze is made in this order:

| File | What it does |
|-|-|
| spine.stet | Finds a line of two-by-two blocks from door to door. |
| filling.stet | Bulges a path out from that line into all the paint, adding links where it must. |
| threading.stet | Tries several spines, and keeps a thin path that strays least. |
| stirring.stet | Cuts and splices the path inside the picture, so that it winds irregularly. |
| dead_ends.stet | Digs out the rest. |
| maze.stet, puzzle.stet | Check the result, and hold the claims. |
| paths.stet | Turns its walls into strokes, and writes the SVG paths. |

The views are in site/src, and studio.stet has the design that's being edited. building.stet
asks for each maze through a port, so that a test can propose a bad one.

The page uses Stet's look, icons, tabs, dialog, toasts, tooltips, shortcuts, extra/undo and
extra/zoomable. The drawing board isn't zoomable, since every drag there is a stroke. It doesn't use
widgets/menus, because each choice is small enough to show at once.
