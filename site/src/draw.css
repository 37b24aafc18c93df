.workbench {
  /* The two cards are as large as the window's height allows. */
  --card-width: clamp(min(20rem, 100dvh), 100dvh - 18.5rem, 46rem);

  display: grid;
  grid-template-columns: auto repeat(2, minmax(0, var(--card-width)));
  justify-content: center;
  align-items: start;
  gap: 1.5rem;
}

.toolbox {
  display: grid;
  gap: 0.25rem;
  margin-top: 3rem;
}

.toolbox button {
  display: grid;
  justify-items: center;
  gap: 0.2rem;
  padding: 0.5rem;
  border-radius: var(--radius);
  font-size: 0.78rem;
  font-weight: 600;
}

.toolbox :global(svg) {
  width: 1.3rem;
  height: 1.3rem;
}

.toolbox button:hover { background: var(--accent); }

.toolbox button[aria-pressed="true"] {
  background: var(--tool, var(--primary));
  color: white;
}

.tool-harder, .tool-easier { --tool: var(--hard); }
.tool-entrance { --tool: var(--entrance); }
.tool-exit { --tool: var(--exit); }
.mirror { --tool: var(--approach); }

.hint {
  color: var(--muted-foreground);
  font-size: 0.875rem;
}

.legend {
  display: flex;
  flex-wrap: wrap;
  gap: 0.25rem 1.25rem;
  margin: -0.25rem 0 0;
  padding: 0;
  list-style: none;
  font-size: 0.8rem;
}

.legend li {
  display: flex;
  align-items: center;
  gap: 0.4rem;
  margin: 0;
}

.swatch {
  width: 1.5rem;
  height: 0.875rem;
  border-radius: 3px;
  background: radial-gradient(circle, var(--dot) 2.5px, var(--paper) 3px) 0 0 / 0.5rem 100%;
}

.swatch.approaches { --dot: var(--approach); }
.swatch.links { --dot: var(--link); }

.swatch.hard {
  background: repeating-linear-gradient(135deg, var(--hard) 0 1.5px, var(--paper) 1.5px 5px);
}

.gallery {
  display: flex;
  align-items: center;
  gap: 0.4rem;
  font-size: 0.875rem;
}

.gallery span {
  margin-inline-end: 0.25rem;
  white-space: nowrap;
}

.gallery button {
  flex: 0 1 3.25rem;
  min-width: 0;
  padding: 0.125rem;
  border-radius: 8px;
  background: var(--paper);
  box-shadow: 0 0 0 1px rgb(70 45 10 / 0.15);
  color: var(--ink);
}

.gallery button:hover { color: var(--crayon); }

.gallery svg {
  display: block;
  width: 100%;
  height: auto;
  fill: currentColor;
}

@media (width < 56rem) {
  .workbench {
    grid-template-columns: minmax(0, 36rem);
    gap: 0.75rem;
  }

  .toolbox {
    grid-template-columns: repeat(4, 1fr);
    margin-top: 0;
  }
}

/* Here the board would be taller than the window. */
@media (640px <= width < 56rem) and (height < 36rem) {
  .workbench { grid-template-columns: max(288px, 100dvh - 1rem); }
}
