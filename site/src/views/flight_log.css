section { display: grid; grid-template-columns: minmax(0, 1fr); gap: 1rem }
header { display: flex; align-items: center; justify-content: space-between }
.stats dd { font-family: var(--font-heading) }

.hub { display: flex; align-items: center; justify-content: space-between; gap: 0.6rem; width: 100%; font-weight: 600 }
.hub span { color: var(--primary-text); text-decoration: underline; text-underline-offset: 0.2em }
svg { width: 2.1rem }
circle { fill: #1b4a73 }
path { stroke: #e6c795; stroke-width: 3; stroke-linecap: round }
.first { stroke: #ff7557 }
