.eye {
  display: grid;
  grid-template: "chart header" auto "chart findings" 1fr / minmax(0, 1fr) 23rem;
  gap: 1rem 2rem;
}

header { grid-area: header }
.chart { grid-area: chart; align-self: center }
.findings { grid-area: findings }
p { margin: 0.5rem 0 0; color: var(--muted-foreground) }

.stretches, .leans_wide { --ink: var(--stretched-ink); --fill: var(--stretched) }
.squeezes, .leans_narrow { --ink: var(--squeezed-ink); --fill: var(--squeezed) }
b, strong { color: var(--ink, var(--foreground)) }

.findings :global(.segmented + .segmented) { margin-top: 0.5rem }

ul { margin: 0.25rem 0 0; padding: 0; list-style: none }
li { display: flex; align-items: center; gap: 0.9rem; margin: 0; padding: 0.7rem 0; border-bottom: 1px dashed var(--rule) }
li h3, li p { margin: 0; color: var(--muted-foreground); font-size: 0.875rem; font-weight: 400 }
li .second-grade { color: var(--foreground); font-weight: 600 }
li svg { flex: none; width: 3rem; fill: var(--rule) }
.member { fill: var(--fill, var(--muted-foreground)) }
strong { font: 700 1.15rem var(--font-heading) }

/* A leaning is only penciled in. */
:is(.leans_wide, .leans_narrow) strong { color: var(--muted-foreground); font-size: 1rem; font-style: italic; font-weight: 400 }
:is(.leans_wide, .leans_narrow) .member { fill: none; stroke: var(--ink); stroke-dasharray: 2 2 }

@media (max-width: 52rem) {
  .eye { grid-template: "header" "chart" "findings" / minmax(0, 1fr) }
}
