section {
  display: grid;
  grid-template-columns: minmax(0, 1fr);
  gap: 1.5rem;
}

form:focus { outline: none; }

h2 { font-size: 1.6rem; }
.trouble { color: var(--primary-text); }

/* A sheet takes the places of two sides in the preview's grid. */
.two-sides {
  display: grid;
  grid-column: span 2;
  grid-template-columns: repeat(2, minmax(0, 1fr));
  gap: 0.25rem;
  padding: 0.375rem;
  border-radius: var(--radius);
  background: color-mix(in srgb, currentColor 8%, transparent);
}

.two-sides figure { margin: 0; }

.two-sides figcaption {
  margin: 0 0 0.25rem;
  color: inherit;
  font-size: 0.8rem;
  text-align: center;
}
