section { display: grid; grid-template-columns: minmax(0, 1fr); gap: 1rem }
header { display: flex; align-items: center; justify-content: space-between }
.stats dd { font-family: var(--font-heading) }

.hub { display: flex; align-items: center; justify-content: space-between; gap: 0.6rem; font-weight: 600 }
svg { width: 2.1rem }
circle { fill: #1b4a73 }
path { stroke: #e6c795; stroke-width: 3; stroke-linecap: round }
.first { stroke: #ff7557 }
