.flower { display: block; width: 100%; max-width: 38rem; margin: 0 auto; text-anchor: middle }
.bed { fill: light-dark(#f4ecd9, #2d2924) }
.true-ring { fill: none; stroke: var(--foreground); stroke-width: 1.5; stroke-dasharray: 6 6 }
.dot { fill: var(--foreground); opacity: 0.4 }

.petal { --fill: #e9dcb8; --ink: var(--muted-foreground) }
.stretched { --fill: var(--stretched); --ink: var(--stretched-ink) }
.squeezed { --fill: var(--squeezed); --ink: var(--squeezed-ink) }
.petal path { fill: color-mix(in oklab, var(--fill) var(--strength), #fdf6e3); stroke: var(--ink); stroke-width: 0.9 }
.petal .vein { fill: none; stroke-opacity: 0.2; stroke-width: 0.7; stroke-linecap: round }
.untested path { fill: none; stroke-opacity: 0.45 }

.figure { fill: var(--ink); font-size: 24px; font-weight: 700 }
.count { fill: var(--muted-foreground); font-size: 17px }
.heart { fill: #5b3a1e; stroke: var(--brass); stroke-width: 5 }
.total { fill: white; font-size: 24px; font-weight: 700 }
.unit { fill: #f3e6c8; font-size: 15px }

@media (max-width: 34rem) {
  .figure { font-size: 28px }
  .count { font-size: 20px }
}
