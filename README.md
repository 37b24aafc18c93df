# Hidden Picture Maze

Paint a silhouette, and get a maze whose only way through draws it. It's a web page with no server,
written in Stet. Stet's pages are experimental, and this one has only been tried in Chromium.

- **Draw.** Paint on the board, or start from a ready-made picture, and drag the two arrows to where
  the maze should start and end. Dots show where the route will leave the shape: gray for the way in
  and out, and pink for links. Brush *Harder* over any area for more twists and wrong turns. The
  maze is 40 cells across, or 80 with *Fine*. Press `?` for the keys.
- **Solve.** Trace it with a mouse, a finger or the arrow keys, or copy a link that opens it unsolved.
- **Print.** The maze and its answer come out on separate sheets.

The design is kept in the browser.

    stet run --watch    # serves it at http://127.0.0.1:8080
    stet test           # needs Node 22.15 or later, and Chromium
    stet prove
    stet release        # writes the site to site/dist

## The rules

1. There's exactly one route from the entrance to the exit.
2. Every cell can be reached.
3. The route fills the painted shape, and leaves it only along the links and approaches that the
   board shows.

**Checked on every maze.** The code that builds a maze isn't proved. It proposes one, and a small
check tests it before anything is drawn. The check is that the passages form a tree, and that the
route runs through it from one chosen door to the other and covers all the paint. If it ever failed,
the page would report an error in place of showing a bad maze.

**Proved,** of every maze that passes that check, and there's no other way to make one:

- Its route goes from the entrance to the exit by open passages, without visiting a cell twice, and
  no other way does that.
- There's a way from the entrance to each cell.
- The route's cells are exactly the painted ones, plus those listed as links and approaches, and
  none of those is painted.

It's also proved that the frame is never painted, and that the two doors never share a square.

**Only tested:**

- That building always succeeds. The tests try generated designs and awkward ones, and a single
  longer run tried 60,000 more.
- The grid's arithmetic that the claims rest on: which cells are neighbors, and which square a cell
  lies in. So is telling a link from an approach.
- That the drawings match the maze. Page tests read the walls back from the SVG, solve them with
  code of their own, and compare that route with the drawn answer and the board's paint and dots.
  They compare the printed sheets with the preview.
- That the picture is disguised, in the sense that its corridors turn about as often as those around
  it, and that brushed areas have more corners and forks. Both are tested on the ready-made pictures.
- The tools, undo, tracing, saving and shared links.

## Choices that the brief left open

- The outer ring of the board is a frame for the doors, and takes no paint. That leaves the route a
  way round any picture.
- A link is one cell wide, or two where the route has to go out and back. A thin, branching shape
  can need a short link even though it's all one piece. To change a link, shuffle, move a door, or
  paint a bridge of your own.
- The route fills the shape, so there's no room for wrong turns inside it. There, *Harder* only adds
  corners.
- A shared link holds the design and not the walls. A later version of the page would hide the same
  picture, but perhaps in another maze.

## The code

site/src/rules has no vars or views. A maze is made in this order:

| File | What it does |
|-|-|
| spine.stet | Finds a line of two-by-two blocks from door to door. |
| filling.stet | Bulges a path out from that line into all the paint, adding links where it must. |
| threading.stet | Tries several spines, and keeps the path that strays least. |
| stirring.stet | Cuts and splices the path inside the picture, so that it winds irregularly. |
| dead_ends.stet | Digs out the rest. |
| maze.stet, puzzle.stet | Check the result, and hold the claims. |

The views are in site/src, and studio.stet has the design that's being edited.

The page uses Stet's look, icons, tabs, dialog, toasts, tooltips, shortcuts, extra/undo and
extra/zoomable. The drawing board isn't zoomable, since every drag there is a stroke. It doesn't use
widgets/menus, because each choice is small enough to show at once.
