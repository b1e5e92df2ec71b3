.turntable {
  display: block;
  width: min(100cqw, 100cqh);
  cursor: grab;
  touch-action: none;
  user-select: none;

  /* turntable.stet works this out from the table's radius. */
  clip-path: circle(var(--touch-radius));
}

.turntable:active { cursor: grabbing }

/* A part can vanish under a finger, as the hint does, so only the table itself is touched. */
.parts { pointer-events: none }

.table { fill: #1b4a73; stroke: #ffffff38; stroke-width: 2 }
.groove { fill: none; stroke: #ffffff14; stroke-width: 1.5 }
.hint { fill: var(--chalk); font: italic 30px var(--font-heading); text-anchor: middle }
