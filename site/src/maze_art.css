.maze {
  display: block;
  width: 100%;
}

.walls,
.trail {
  fill: none;
  stroke-linecap: round;
  stroke-linejoin: round;
}

.walls {
  stroke: var(--ink);
  stroke-width: 0.16;
}

.fine .walls {
  stroke-width: 0.2;
}

.trail {
  stroke: var(--crayon);
  stroke-width: 1;
}

.arrow {
  fill: var(--entrance);
}

.arrow.exit {
  fill: var(--exit);
}
