/* The heights here were measured in Chromium, and rounded up. test/windows.mjs checks that they
   still leave room. A screen that puts a row above the maze sets --row-above to that row's height. */
.solving {
  --masthead: 5rem;
  --page-foot: 1rem;

  /* The zoom buttons are 2rem high, and half a rem below the maze. */
  --zoom-row: 2.5rem;

  /* The largest maze that needs no scrolling. */
  --unscrolled: calc(
    100dvh - var(--masthead) - var(--row-above, 0rem) - var(--zoom-row) - var(--page-foot)
  );

  /* The largest maze that can be scrolled into sight together with its zoom buttons. */
  --fitting: calc(100dvh - var(--zoom-row));

  display: grid;
  grid-template-columns:
    minmax(0, clamp(min(20rem, var(--fitting)), var(--unscrolled), 60rem)) 19rem;
  justify-content: center;
  align-items: center;
  gap: 2.5rem;
}

.drawing-card :global(#game) {
  cursor: crosshair;
  touch-action: none;
  user-select: none;
}

.drawing-card :global(#game:focus:not(:focus-visible)) { outline: none; }

/* The zoom buttons go under the maze, where they can't cover a door. */
.drawing-card { margin-bottom: var(--zoom-row); }
.drawing-card :global(.zoomable-buttons) { inset: auto 0 calc(-1 * var(--zoom-row)) auto; }

aside {
  display: grid;
  gap: 1.25rem;
}

.words {
  display: grid;
  gap: 0.5rem;
}

.words h2 {
  display: flex;
  align-items: center;
  gap: 0.5rem;
  font-size: 1.6rem;
}

.words p { color: var(--muted-foreground); }
.solved { color: var(--primary-text); }

@media (width < 56rem) {
  .solving {
    --narrow-gap: 1rem;

    grid-template-columns: minmax(0, 40rem);
    gap: var(--narrow-gap);
  }
}

/* Hint is under the maze, which leaves room for all that's down to there. */
@media (640px <= width < 56rem) {
  .solving {
    /* From the top of the aside, past its words and its progress bar, to the bottom of Hint. */
    --aside-to-hint: 11.5rem;
    --down-to-hint: calc(var(--zoom-row) + var(--narrow-gap) + var(--aside-to-hint));
  }

  /* A touch screen has larger buttons and text. */
  @media (pointer: coarse) {
    .solving { --aside-to-hint: 12.75rem; }
  }

  .drawing-card {
    justify-self: center;
    width: min(100%, 100dvh - var(--down-to-hint));
  }
}

/* That would leave too little of the maze in a wide, short window, so Hint goes beside it. From
   54.875rem up there's no need: that's the largest maze here, 40rem, and --down-to-hint as it was
   measured with a mouse, 14.875rem. A media query can't use a variable. */
@media (640px <= width < 56rem) and (height < 54.875rem) and (orientation: landscape) {
  .solving {
    /* The room that's left clear above the maze, and again below its zoom buttons. */
    --clearance: 0.5rem;
    --narrowest-aside: 15rem;

    grid-template-columns:
      min(var(--fitting) - 2 * var(--clearance), 100% - var(--narrow-gap) - var(--narrowest-aside))
      minmax(0, 19rem);
  }

  .drawing-card { width: 100%; }
  aside { gap: 0.75rem; }
  .words h2 { font-size: 1.25rem; }

  /* When the maze takes the focus, its zoom buttons come into sight with it. */
  .drawing-card :global(#game) {
    scroll-margin-block: var(--clearance) calc(var(--zoom-row) + var(--clearance));
  }
}
