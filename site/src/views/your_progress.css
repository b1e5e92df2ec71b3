section {
  display: grid;
  grid-template: "graph header" auto "graph choices" auto "graph verdict" 1fr / minmax(0, 1fr) 23rem;
  gap: 1rem 2rem;
}

header { grid-area: header }
.choices { grid-area: choices; display: grid; grid-template-columns: minmax(0, 1fr); gap: 0.5rem }
.graph { grid-area: graph; display: grid; align-items: center; min-height: 13rem }
.verdict { grid-area: verdict }
p { margin: 0.5rem 0 0; color: var(--muted-foreground) }

strong { font: 700 1.15rem var(--font-heading) }
.improved { color: var(--success) }
.slipped { color: var(--destructive) }
.verdict p { margin: 0 }

@media (max-width: 52rem) {
  section { grid-template: "header" "choices" "graph" "verdict" / minmax(0, 1fr) }
}

@media (max-width: 24rem) {
  .choices :global(button) { font-size: 0.875rem }
}
