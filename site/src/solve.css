.solving {
  display: grid;
  grid-template-columns: minmax(0, clamp(20rem, 100dvh - var(--chrome, 8.5rem), 60rem)) 19rem;
  justify-content: center;
  align-items: center;
  gap: 2.5rem;
}

.sheet :global(#game) {
  cursor: crosshair;
  touch-action: none;
  user-select: none;
}

.sheet :global(#game:focus:not(:focus-visible)) { outline: none; }

/* The zoom buttons go under the maze, where they can't cover a door. */
.sheet { margin-bottom: 2.5rem; }
.sheet :global(.zoomable-buttons) { inset: auto 0 -2.5rem auto; }

aside {
  display: grid;
  gap: 1.25rem;
}

.words {
  display: grid;
  gap: 0.5rem;
}

.words h2 {
  display: flex;
  align-items: center;
  gap: 0.5rem;
  font-size: 1.6rem;
}

.words p { color: var(--muted-foreground); }
.solved { color: var(--primary-text); }

@media (width < 56rem) {
  .solving {
    grid-template-columns: minmax(0, 40rem);
    gap: 1rem;
  }
}
