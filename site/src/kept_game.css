header {
  display: flex;
  align-items: center;
  justify-content: space-between;
  max-width: 70.5rem;
  margin: 0 auto 0.5rem;
}

h2 { font-size: 1.15rem; }

/* The maze gives up this row's height, so that all of it is still in the window. */
header + :global(.solving) { --chrome: 11.25rem; }
