#board {
  display: block;
  width: 100%;
  border-radius: var(--radius);
  cursor: crosshair;
  touch-action: none;
  user-select: none;
}

.frame { fill: var(--frame); }
.paper { fill: var(--paper); }
.paint { fill: var(--crayon); }

.hatch {
  fill: var(--hard);
  opacity: 0.6;
}

.ruling {
  fill: none;
  stroke: var(--ink);
  stroke-width: 0.035;
  opacity: 0.14;
}

.detours {
  stroke-linecap: round;
  stroke-width: 0.62;
}

/* While a stroke is being drawn, these still belong to the picture as it was. */
.detours.stale { opacity: 0.2; }

.approaches { stroke: var(--approach); }
.links { stroke: var(--link); }

.door { cursor: grab; }
.entrance rect { fill: var(--entrance); }
.exit rect { fill: var(--exit); }

.door path {
  fill: none;
  stroke: white;
  stroke-width: 0.11;
  stroke-linecap: round;
  stroke-linejoin: round;
}

.cursor {
  fill: none;
  stroke-width: 0.12;
}

#board:focus-visible .cursor { stroke: var(--ink); }
#board:focus:not(:focus-visible) { outline: none; }
