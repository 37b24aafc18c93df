# Reviews

## 2027-01-09, at 700feae

I drove the built page in Chromium, and printed to PDF. No real printer or phone was tried.

### Bugs, worst first

**1. A long heading can add a page to the booklet, and put the answers on the back of a maze.**

- Input: keep the cat and the fish. Give Maze 1 the heading "WELCOME HOME GRANDMA AND GRANDPA, FROM
  EMMA AND WILLIAM". Tick all and *Both sides of the paper*. Print on Letter at a scale of 105%, as
  she might to make the maze larger. 110% and 125% do the same, and so do margins of 0.75 inch,
  which I set by an `@page` rule in place of the dialog.
- Right: three pages, which are Maze 1, Maze 2 and the answers. README.md says that no sheet has
  both a maze and an answer, and that the button counts the printer's sheets.
- Seen: four pages. Maze 1 spills onto a second one, so sheet 2 has Maze 2 on its front and both
  answers on its back. The preview doesn't show that, and nothing warns of it.
- It didn't happen at 100% with the page's own margins, on A4, or under the heading "Hi". Where a
  heading wraps depends on the fonts, so try 60 Ws if that one fits.

**2. A double click on Open paints on the picture that it opens, and so gives another maze.**

- Input: in a window of 1280 by 900, keep the cat and the fish. On Shelf, double-click Maze 2's
  Open. At 1366 by 768 it's the same, and so is a double tap on Maze 1's Open at 390 by 844.
- Right: the board has the kept design and its maze, since Open copies a design to the board. She
  never meant to press the board, which wasn't showing.
- Seen: the fish has 109 squares where it had 108, and the maze has other walls. The page says
  nothing, and Keep takes it as a new maze. So an answer printed from it wouldn't match a sheet of
  Maze 2. The shelf's copy is unharmed, and Undo mends the board if she notices.

**3. Opening the oldest earlier picture drops it from the list, and it can then be lost.**

- Input: six times, Clear and paint one square, another each time. The list has the fifth to the
  first. Open the first, which is listed last. Press Undo, and reload.
- Right: it's still listed. README.md says "An earlier picture stays listed when it's opened".
- Seen: Open drops it, and the list has the sixth to the second. After Undo and the reload, the
  picture that she asked for is neither there nor on the board. The rule of the last five allows
  that, so the two rules conflict here.

**4. In a dark high-contrast theme, the maze's walls can hardly be seen.**

- Input: emulate `forced-colors: active` with a dark color scheme, as Windows' contrast themes give,
  and solve any maze.
- Right: walls that stand out, as they do in ordinary dark mode.
- Seen: the paper turns black and the walls stay dark purple, at a contrast of about 1.4 to 1.

### For the owner to decide

- **A printer that's left on two-sided puts an answer on the back of its maze.** The booklet tells
  her to choose that setting. The Print screen still gives the maze and its answer as pages 1 and 2,
  even with the box on, and so does a booklet of one maze with the box off. Neither warns her.
- **A saved design that can't be read turns into the cat without a word.** README.md says that it's
  set aside, but the page has no way to get it back. A damaged maze on the shelf is reported.
- README.md's question about the back of an odd maze is still open. The page does as it says there.

### Tried, with nothing found

- **The four rules.** About 30,000 generated designs of strokes, fills and tiles all got a maze, and
  their plans and codes read back. For 143 more, I solved the printed walls with code of my own, and
  compared the route with the answer, the doors, the paint and the board's dots.
- **Printing.** Headings of 60 characters, Chinese, emoji, markup and odd spaces, on four sizes of
  paper. Forty Fine mazes on both sides. A booklet with damaged mazes in it.
- **Storage.** Full, blocked, and cut short. Killing the browser after Keep, Remove and a new
  heading. Going Back to a page that the browser had frozen. A link that's cut short.
- **The controls.** A double click or tap on Remove, shortcuts with nothing focused or with the help
  open, typing a heading with forty mazes ticked, and the booklet on a screen 320 pixels wide.
