.blade { --wood: #c98f52 }
.wood-1 { --wood: #dcae6e }
.wood-2 { --wood: #b57a45 }
.wood-3 { --wood: #e6c795 }
.first { --wood: #e2573a }

.paddle { fill: var(--wood); stroke: var(--outline); stroke-width: 2.5 }
.grain { fill: none; stroke: #3b1e0840; stroke-width: 1.5; stroke-linecap: round }
.iron { fill: var(--brass); stroke: var(--outline); stroke-width: 2; stroke-linejoin: round }
.bolt { fill: var(--outline) }
.housing { fill: #a87a24 }
.lamp { fill: #fff6d8; stroke: var(--outline); stroke-width: 2 }

.selected .paddle { stroke: white; stroke-width: 4 }
.clashing .paddle { fill: #ff9d8a; fill-opacity: 0.75; stroke-dasharray: 9 6 }
.ghost-blade { fill: #ffffff14; stroke: var(--chalk); stroke-width: 2; stroke-dasharray: 7 7 }

.opening { fill: #ffffff1f; stroke: var(--chalk); stroke-width: 1.5 }
.strip rect { stroke: var(--outline); stroke-width: 2.5 }
.fixed rect { fill: #e2573a }
.swinging rect { fill: #cfd8dc }
.hole { fill: #14385a }
