.gap { --tint: var(--chalk); text-anchor: middle; font-variant-numeric: tabular-nums }
.stretched { --tint: var(--stretched) }
.squeezed { --tint: var(--squeezed) }
.gap path { fill: none; stroke: var(--tint) }
.size { fill: white; font-size: 26px; font-weight: 700 }
.error { fill: var(--tint); font-size: 21px; font-weight: 600 }

.even-line { stroke: white; stroke-width: 2.5; stroke-dasharray: 7 6 }
.heavy-side { fill: var(--outline); stroke: white; stroke-width: 2.5; stroke-linejoin: round }
