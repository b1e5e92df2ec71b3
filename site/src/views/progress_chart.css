figure { margin: 0; padding: 0 0.25rem 0 2rem; color: var(--muted-foreground); font-size: 0.875rem }
figcaption { margin: 0 0 0.9rem -2rem; color: inherit; font-size: inherit; text-align: start }

.plot { display: block; width: 100%; height: clamp(13rem, 28vw, 18rem); overflow: visible }
.sample { fill: light-dark(#f4ecd9, #2d2924); stroke: var(--sheet); stroke-width: 2 }
.rule { stroke: var(--rule) }
.tick { fill: currentColor; font-size: 0.8rem; text-anchor: end; dominant-baseline: central }
.flight { fill: light-dark(#1b4a73, #8fc1ec); fill-opacity: 0.85 }
.between { fill-opacity: 0.45 }
.median { stroke: var(--primary-text); stroke-width: 2.5 }

.ends { display: flex; justify-content: space-between; margin-top: 0.5rem }
.ends span:last-child { text-align: end }
.ends span:only-child { margin: auto }
.ends b { display: block; color: var(--primary-text) }
