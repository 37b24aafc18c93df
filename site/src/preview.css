header { container-type: inline-size; }

/* This keeps the header to one row, level with the board's. */
@container (width < 26rem) {
  header :global(button) { padding-inline: 0.5rem; }
  header :global(svg) { display: none; }
}

.blank {
  display: grid;
  place-content: center;
  justify-items: center;
  gap: 0.75rem;
  aspect-ratio: 1;
  padding: 1.5rem;
  text-align: center;
  color: var(--approach);
}

.blank :global(svg) {
  width: 2.5rem;
  height: 2.5rem;
  color: var(--crayon);
}

.reveal {
  display: flex;
  align-items: center;
  gap: 0.75rem;
  font-size: 0.875rem;
}

.reveal input {
  flex: 1;
  min-width: 0;
}

.figures {
  display: grid;
  grid-template-columns: repeat(3, 1fr);
  margin: 0;
  text-align: center;
}

.figures div {
  display: flex;
  flex-direction: column-reverse;
  justify-content: start;
}

.figures dd {
  margin: 0;
  font: 700 1.5rem/1.3 var(--font-heading);
}

.figures dt {
  color: var(--muted-foreground);
  font-size: 0.8rem;
  font-weight: 400;
}
