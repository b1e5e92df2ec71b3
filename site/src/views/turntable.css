.turntable {
  display: block;
  width: min(100cqw, 100cqh);
  cursor: grab;
  touch-action: none;
  user-select: none;

  /* This is just outside the table's rim, so that a swipe from a corner scrolls the page. */
  clip-path: circle(48.2%);
}

.turntable:active { cursor: grabbing }

/* A part can vanish under a finger, as the hint does, so only the table itself is touched. */
.parts { pointer-events: none }

.table { fill: #1b4a73; stroke: #ffffff38; stroke-width: 2 }
.groove { fill: none; stroke: #ffffff14; stroke-width: 1.5 }
.hint { fill: var(--chalk); font: italic 30px var(--font-heading); text-anchor: middle }
