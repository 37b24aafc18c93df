.workbench {
  /* The two sheets are as large as the window's height allows. */
  --sheet: clamp(20rem, 100dvh - 18.5rem, 46rem);

  display: grid;
  grid-template-columns: auto repeat(2, minmax(0, var(--sheet)));
  justify-content: center;
  align-items: start;
  gap: 1.5rem;
}

.toolbox {
  display: grid;
  gap: 0.25rem;
  margin-top: 3rem;
}

.toolbox button {
  display: grid;
  justify-items: center;
  gap: 0.2rem;
  padding: 0.5rem;
  border-radius: var(--radius);
  font-size: 0.78rem;
  font-weight: 600;
}

.toolbox :global(svg) {
  width: 1.3rem;
  height: 1.3rem;
}

.toolbox button:hover { background: var(--accent); }

.toolbox button[aria-pressed="true"] {
  background: var(--tool, var(--primary));
  color: white;
}

.tool-harder, .tool-easier { --tool: var(--hard); }
.tool-entrance { --tool: var(--entrance); }
.tool-exit { --tool: var(--exit); }
.mirror { --tool: var(--approach); }

.hint {
  color: var(--muted-foreground);
  font-size: 0.875rem;
}

@media (width < 56rem) {
  .workbench {
    grid-template-columns: minmax(0, 36rem);
    gap: 0.75rem;
  }

  .toolbox {
    grid-template-columns: repeat(4, 1fr);
    margin-top: 0;
  }
}
