@import "stet/look";

@palette { color: #c9440f; gray: warm }

:root {
  --radius: 10px;
  --font-heading: ui-rounded, "Iowan Old Style", Georgia, serif;
  --lift: 0 0 0 1px rgb(70 45 10 / 0.1), 0 6px 18px -6px rgb(70 45 10 / 0.25);

  /* A maze is always dark ink on light paper, even when the page around it is dark. */
  --paper: #fffdf8;
  --frame: #eee3cf;
  --ink: #2b2540;
  --crayon: #ff9a57;
  --hard: #6d3bd1;
  --link: #d61f69;
  --approach: #5d6678;
  --entrance: #157f55;
  --exit: #2f62d8;
}

@page {
  size: portrait;
  margin: 12mm;
}

@media print {
  :root, body {
    color-scheme: light;
    background: white;
  }
}

@media screen {
  :root, body { background: light-dark(#faf4e8, #1c1917); }
}

/* The card on the screen that holds the board or a maze. */
.drawing-card {
  border-radius: var(--radius);
  background: var(--paper);
  box-shadow: var(--lift);
}

.panel {
  display: grid;
  grid-template-columns: minmax(0, 1fr);
  gap: 0.625rem;
}

.panel > header {
  display: flex;
  align-items: center;
  gap: 0.25rem;
  min-height: 2.375rem;
}

.panel h2 {
  margin-inline-end: auto;
  font-size: 1.15rem;
}

h2 {
  margin: 0;
  font-family: var(--font-heading);
}
