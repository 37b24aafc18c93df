.maze {
  display: block;
  width: 100%;
}

path:not(.arrow, .picture) {
  fill: none;
  stroke-linecap: round;
  stroke-linejoin: round;
}

.walls {
  stroke: var(--ink);
  stroke-width: 0.16;
}

.fine .walls {
  stroke-width: 0.2;
}

.trail {
  stroke: var(--crayon);
  stroke-width: 0.4;
}

.trail.broad {
  stroke-width: 1;
}

.picture {
  fill: var(--crayon);
}

.tip,
.halo {
  stroke: var(--link);
  stroke-width: 0.8;
}

.halo {
  stroke-width: 2.6;
  opacity: 0.25;
}

.arrow {
  fill: var(--entrance);
}

.arrow.exit {
  fill: var(--exit);
}
