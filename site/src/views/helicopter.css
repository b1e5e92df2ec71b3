.helicopter { stroke: var(--outline); stroke-width: 2; stroke-linecap: round; stroke-linejoin: round }

.brass { fill: var(--brass) }
.glass { fill: #fffdf6 }
.wood { fill: #c98f52 }
.mint { fill: #6cc5b0 }
.red { fill: #e2573a }
.coat { fill: #46698f }
.skin { fill: #e8b48a }
.duck { fill: #ffd53e }
.goggle { fill: #bfe8f5; stroke: #8a6116; stroke-width: 3 }
.cage { fill: #ffffff66; stroke: #66757d }
.tire { fill: #eee6d2; stroke-width: 5 }

.line, .strap, .rod, .strut, .chain { fill: none }
.strap { stroke: #6b4423; stroke-width: 5 }
.rod { stroke: #8a6116; stroke-width: 6 }
.strut { stroke: #7f8f98; stroke-width: 4 }
.chain { stroke: #8a6116; stroke-dasharray: 0.1 3.5; stroke-width: 2.5 }
