.solving {
  /* The largest maze that's in the window together with its zoom buttons. */
  --fitting: calc(100dvh - 2.5rem);

  display: grid;
  grid-template-columns:
    minmax(0, clamp(min(20rem, var(--fitting)), 100dvh - var(--chrome, 8.5rem), 60rem)) 19rem;
  justify-content: center;
  align-items: center;
  gap: 2.5rem;
}

.drawing-card :global(#game) {
  cursor: crosshair;
  touch-action: none;
  user-select: none;
}

.drawing-card :global(#game:focus:not(:focus-visible)) { outline: none; }

/* The zoom buttons go under the maze, where they can't cover a door. */
.drawing-card { margin-bottom: 2.5rem; }
.drawing-card :global(.zoomable-buttons) { inset: auto 0 -2.5rem auto; }

aside {
  display: grid;
  gap: 1.25rem;
}

.words {
  display: grid;
  gap: 0.5rem;
}

.words h2 {
  display: flex;
  align-items: center;
  gap: 0.5rem;
  font-size: 1.6rem;
}

.words p { color: var(--muted-foreground); }
.solved { color: var(--primary-text); }

@media (width < 56rem) {
  .solving {
    grid-template-columns: minmax(0, 40rem);
    gap: 1rem;
  }
}

/* Hint is under the maze, which leaves room for all that's down to there. */
@media (640px <= width < 56rem) {
  .solving { --down-to-hint: 15rem; }

  @media (pointer: coarse) {
    .solving { --down-to-hint: 16.25rem; }
  }

  .drawing-card {
    justify-self: center;
    width: min(100%, 100dvh - var(--down-to-hint));
  }
}

/* That would leave too little of the maze in a wide, short window, so Hint goes beside it. From this
   height up, there's room under the largest maze. */
@media (640px <= width < 56rem) and (height < 54.875rem) and (orientation: landscape) {
  .solving { grid-template-columns: min(var(--fitting) - 1rem, 100% - 16rem) minmax(0, 19rem); }
  .drawing-card { width: 100%; }
  aside { gap: 0.75rem; }
  .words h2 { font-size: 1.25rem; }

  /* When the maze takes the focus, its zoom buttons come into sight with it. */
  .drawing-card :global(#game) { scroll-margin-block: 0.5rem 3rem; }
}
