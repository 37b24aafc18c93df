# Reviews

Bugs 1, 2 and 7 have since been fixed. The owner has chosen to leave the others, which README.md lists
as limits, and has settled the questions.

## 2027-01-09, at 700feae

I drove the built page in Chromium, and printed to PDF. No real printer or phone was tried.

### Bugs, worst first

**1. A long heading can add a page to the booklet, and put the answers on the back of a maze.**

- Input: keep the cat and the fish. Give Maze 1 the heading "WELCOME HOME GRANDMA AND GRANDPA, FROM
  EMMA AND WILLIAM". Tick all and *Both sides of the paper*. Print on Letter at a scale of 105%, as
  she might to make the maze larger. 110% and 125% do the same, and so do margins of 0.75 inch,
  which I set by an `@page` rule in place of the dialog.
- Right: three pages, which are Maze 1, Maze 2 and the answers. README.md says that no sheet has
  both a maze and an answer, and that the button counts the printer's sheets.
- Seen: four pages. Maze 1 spills onto a second one, so sheet 2 has Maze 2 on its front and both
  answers on its back. The preview doesn't show that, and nothing warns of it.
- It didn't happen at 100% with the page's own margins, on A4, or under the heading "Hi". Where a
  heading wraps depends on the fonts, so try 60 Ws if that one fits.

**2. A double click on Open paints on the picture that it opens, and so gives another maze.**

- Input: in a window of 1280 by 900, keep the cat and the fish. On Shelf, double-click Maze 2's
  Open. At 1366 by 768 it's the same, and so is a double tap on Maze 1's Open at 390 by 844.
- Right: the board has the kept design and its maze, since Open copies a design to the board. She
  never meant to press the board, which wasn't showing.
- Seen: the fish has 109 squares where it had 108, and the maze has other walls. The page says
  nothing, and Keep takes it as a new maze. So an answer printed from it wouldn't match a sheet of
  Maze 2. The shelf's copy is unharmed, and Undo mends the board if she notices.

**3. Opening the oldest earlier picture drops it from the list, and it can then be lost.**

- Input: six times, Clear and paint one square, another each time. The list has the fifth to the
  first. Open the first, which is listed last. Press Undo, and reload.
- Right: it's still listed. README.md says "An earlier picture stays listed when it's opened".
- Seen: Open drops it, and the list has the sixth to the second. After Undo and the reload, the
  picture that she asked for is neither there nor on the board. The rule of the last five allows
  that, so the two rules conflict here.

**4. In a dark high-contrast theme, the maze's walls can hardly be seen.**

- Input: emulate `forced-colors: active` with a dark color scheme, as Windows' contrast themes give,
  and solve any maze.
- Right: walls that stand out, as they do in ordinary dark mode.
- Seen: the paper turns black and the walls stay dark purple, at a contrast of about 1.4 to 1.

### For the owner to decide

- **A printer that's left on two-sided puts an answer on the back of its maze.** The booklet tells
  her to choose that setting. The Print screen still gives the maze and its answer as pages 1 and 2,
  even with the box on, and so does a booklet of one maze with the box off. Neither warns her.
- **A saved design that can't be read turns into the cat without a word.** README.md says that it's
  set aside, but the page has no way to get it back. A damaged maze on the shelf is reported.
- README.md's question about the back of an odd maze is still open. The page does as it says there.

### Tried, with nothing found

- **The four rules.** About 30,000 generated designs of strokes, fills and tiles all got a maze, and
  their plans and codes read back. For 143 more, I solved the printed walls with code of my own, and
  compared the route with the answer, the doors, the paint and the board's dots.
- **Printing.** Headings of 60 characters, Chinese, emoji, markup and odd spaces, on four sizes of
  paper. Forty Fine mazes on both sides. A booklet with damaged mazes in it.
- **Storage.** Full, blocked, and cut short. Killing the browser after Keep, Remove and a new
  heading. Going Back to a page that the browser had frozen. A link that's cut short.
- **The controls.** A double click or tap on Remove, shortcuts with nothing focused or with the help
  open, typing a heading with forty mazes ticked, and the booklet on a screen 320 pixels wide.

## 2027-01-09, at 0dfba45

A second look at the same code, where the first didn't go. The four bugs above are still open. I
drove the built page in Chromium with mouse, touch and key events. Phones were emulated, and
printing was to PDF. None of these bugs gives a wrong maze or a wrong answer.

### Bugs, worst first

**5. If the browser is killed, up to a minute of drawing is lost without a word.**

- Input: start Chromium with a new profile, choose the fish, and wait 8 seconds. Clear, and paint ten
  rows of ten squares, one every 2 seconds. Print it. Wait 15 seconds, kill the browser's processes
  with SIGKILL, as a crash would, and open the page again.
- Right: her 100 squares, which do come back if the browser is closed properly. README.md says that
  the design is kept in the browser, and mazes that are kept just before a kill do outlast it.
- Seen: the fish. Her picture isn't on the board or among the earlier pictures, Undo is disabled,
  and nothing says that it's gone. So she can't print that maze or its answer again.
- In other runs, painting a square at a time, 6 of 40 came back, and 68 of 90. The 40 were tried
  with the kill 2 seconds after the last stroke, and 20.

**6. On a phone, pinching to zoom in on the pink dot draws with it, and doesn't zoom.**

- Input: at 390 by 844, choose the cat and *Fine*. On Solve, press Hint 25 times. Put a finger 25
  pixels to each side of the dot, both at once, and spread each by 60 pixels.
- Right: the maze grows and the trail stays, as happens when the fingers start 60 pixels to each
  side. A Fine cell is 4 pixels wide there, so she has to zoom, and the dot is where she's looking.
- Seen: the maze stays 358 pixels wide, and the dot moves three cells. It's the same from 35 pixels
  to each side, and a close pinch at *Roomy* does it too.

**7. On a phone held sideways, the maze doesn't fit, and can't be made to.**

- Input: at 844 by 390, choose the cat and go to Solve. Swipe up on the maze, away from the dot.
  Then scroll down by the margin, and press Hint.
- Right: she can see the whole maze, as she can upright or at 1280 by 600. The point of solving it
  is to see the picture.
- Seen: the maze is 640 pixels high, so the exit and the bottom of the picture are out of sight.
  *Zoom out* and *Show all* are disabled, and the swipe moves nothing. Hint moves a dot that's
  far above the screen. At 667 by 375, the margins that she can scroll by are 16 pixels wide.
- A narrow, short window has the same trouble. At 853 by 480, which is 1280 by 720 zoomed to 150%,
  solving the cat by the arrow keys left the dot out of sight after 79 of the 342 presses.

**8. A heading in Hebrew has its last mark at the wrong end.**

- Input: on Print, type the heading `שלום, דני!`.
- Right: the "!" is at the left, where that sentence ends.
- Seen: it's at the right, before the first word, in the preview of both sheets.

### For the owner to decide

- **Trying to zoom or scroll on the board paints on it.** README.md says that every drag there is a
  stroke. At 390 by 844, a pinch added five squares to the cat, which makes another maze. Held
  sideways, the board is 576 pixels high in a screen of 390, so she has to scroll, and a swipe on it
  did the same. Undo mends it if she notices.

### Tried, with nothing found

- **Solving to the end.** The six pictures at *Roomy* and one at *Fine*, by the arrow keys, and by an
  unsteady mouse that skips every other cell.
- **The shelf after a crash.** Opening it by way of a link, in three tabs at once, with a Keep
  straight away, and after a second crash. No maze was lost, and no number was used again.
- **Links.** Going from a link to *Make your own*, Back and Forward, while another tab draws and
  keeps. The page in a folder, and a link with more parameters after it.
- **Printing a booklet with the usual heading.** Landscape, seven sizes of paper from 4 by 6 inches
  to A3, four scales from 50 to 200%, the browser's header and footer, dark mode, large fonts, and
  with the notice about full storage showing. Each had the right number of pages.
- **The keyboard.** Holding Enter on Remove, the focus after it, Caps Lock, and typing into the
  middle of a heading with an input method. Also double clicks on Solve, *Back to the shelf* and
  *Got it*, and mazes numbered past 999.
- **Speed.** Five Fine designs, from one square to a full board, brushed all over. The slowest
  shuffle, of a checkerboard, took 280 ms.
