header {
  display: flex;
  align-items: center;
  justify-content: space-between;
  max-width: 70.5rem;
  margin: 0 auto 0.5rem;
}

h2 { font-size: 1.15rem; }

/* solve.css takes this from the maze's height, so that all of it is still in the window. With a
   mouse, the header is 2.5rem high with its margin, which leaves a quarter to spare. */
header + :global(.solving) { --row-above: 2.75rem; }
