.sky { position: absolute; width: 100%; height: 100%; cursor: ns-resize; touch-action: none }

.puff { fill: white }
.loose-bolt { fill: var(--brass); stroke: var(--outline); stroke-width: 1.5 }

.hoop { --color: #e2573a; fill: none }
.cleared { --color: #1f9d61 }
.missed { --color: #7d858a }
.rim { stroke: var(--color); stroke-width: 12; stroke-linecap: round }
.stripes { stroke: white; stroke-width: 12; stroke-dasharray: 14 30; stroke-dashoffset: -20 }
.far-side .stripes { stroke: #ffffffa8 }
.string { stroke: var(--outline); stroke-width: 1.5 }
.balloon { fill: var(--color) }

@media (prefers-reduced-motion: reduce) {
  .judder, .craft :global(.rotor) { transform: none }
}
