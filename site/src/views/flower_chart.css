.flower { display: block; width: 100%; max-width: 38rem; margin: 0 auto; text-anchor: middle }
.bed { fill: light-dark(#f4ecd9, #2d2924) }
.true-ring { fill: none; stroke: var(--foreground); stroke-width: 1.5; stroke-dasharray: 6 6 }
.dot { fill: var(--foreground); opacity: 0.4 }

.petal { --fill: #e9dcb8; --ink: var(--muted-foreground) }
.stretched { --fill: var(--stretched); --ink: var(--stretched-ink) }
.squeezed { --fill: var(--squeezed); --ink: var(--squeezed-ink) }
.petal path { fill: color-mix(in oklab, var(--fill) var(--strength), #fdf6e3); stroke: var(--ink); stroke-width: 0.9 }
.petal .vein { fill: none; stroke-opacity: 0.2; stroke-width: 0.7; stroke-linecap: round }
.untested path { fill: none; stroke-opacity: 0.45 }

.earlier { fill: none; stroke: light-dark(#6b34b0, #b98cff); stroke-width: 2.5; vector-effect: non-scaling-stroke }
.key { display: flex; align-items: center; justify-content: center; gap: 0.5rem; margin: 0.5rem 0 0; color: var(--muted-foreground); font-size: 0.875rem }
.key svg { flex: none; width: 2.2rem }

.figure { fill: var(--ink); font-size: 24px; font-weight: 700 }
.count { fill: var(--muted-foreground); font-size: 17px }
.heart { fill: #5b3a1e; stroke: var(--brass); stroke-width: 5 }
.total { fill: white; font-size: 24px; font-weight: 700 }
.unit { fill: #f3e6c8; font-size: 15px }

@media (max-width: 34rem) {
  .figure { font-size: 28px }
  .count { font-size: 20px }
}
