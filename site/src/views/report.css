.old-flight { margin-top: 0.2rem }
.old-flight b { color: var(--foreground) }
.headline { display: flex; align-items: center; justify-content: space-between }
.landing { margin: 0; font-size: 0.875rem }
.overall { margin: 0 }
.overall strong { color: var(--primary-text); font: 700 3.2rem / 1.1 var(--font-heading) }

.precision { display: grid; gap: 0.3rem; text-align: center }

.score h3 { display: flex; justify-content: space-between; font-size: 1rem }
.score p, .precision p, .aside { margin: 0; color: var(--muted-foreground); font-size: 0.875rem; line-height: 1.4 }
.score .gap-sum { color: var(--foreground) }
.aside { padding-top: 0.6rem; border-top: 1px dashed var(--rule) }
.to-flower { font-size: 0.875rem }

.braces { display: grid; grid-template-columns: 1fr 1fr; gap: 0.5rem }
.brace { display: flex; align-items: center; gap: 0.45rem }
.brace svg { flex: none; width: 3.3rem; stroke-linecap: round }
.brace circle { fill: #1b4a73 }
.brace p { display: grid; font-size: 0.82rem; line-height: 1.3 }
.brace strong { color: var(--foreground) }
.fixed { stroke: #e2573a; stroke-width: 3.5 }
.got { stroke: #cfd8dc; stroke-width: 3 }
.asked { stroke: var(--brass); stroke-width: 1.5; stroke-dasharray: 3 3 }

.bar { height: 7px; margin: 0.2rem 0 0.35rem; border-radius: 4px; background: var(--rule) }
.bar div { height: 100%; border-radius: inherit; background: #c9962e; transform-origin: left }

@media (prefers-reduced-motion: no-preference) {
  .bar div { animation: fill 0.7s ease-out }
}

@keyframes fill { from { scale: 0 1 } }
