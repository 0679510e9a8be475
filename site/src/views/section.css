.cross-section { position: absolute; inset: 0; width: 100%; height: 100%; stroke-linejoin: round }
text { font-family: var(--font-mono); text-anchor: middle }
polyline, path { fill: none }

.shelf { stroke: var(--line-strong) }
.dimension path { stroke: var(--line-strong) }
.dimension text { fill: var(--muted-foreground); font-size: 13px }

.cradle { filter: drop-shadow(0 0 3px var(--glow)) drop-shadow(0 0 12px #3fe0e055) }
.rib { fill: var(--glow); fill-opacity: 0.06 }
.board { fill: #c9ffff; stroke: var(--glow); stroke-width: 0.6 }

.half { filter: drop-shadow(0 0 8px #ffe6b833) }
.block { fill: #2a2820; stroke: var(--vellum); stroke-width: 1.2 }
.leaf { stroke: var(--vellum); stroke-width: 0.6; opacity: 0.5 }
.cover { fill: #7a5230; stroke: var(--vellum); stroke-width: 1 }
.spine { stroke: #c99a63; stroke-width: 2.5; stroke-linecap: round }

.gap { fill: var(--tone); fill-opacity: 0.6; filter: drop-shadow(0 0 7px var(--tone)) }
.hanging .lifted .cover, .past_limit .cover { stroke: var(--tone); stroke-width: 1.5 }

.angle polyline { stroke: var(--vellum); stroke-dasharray: 2 4; opacity: 0.7 }
.angle text { fill: var(--vellum); font-size: 20px }
.past_limit .angle text { fill: var(--tone) }

.callout polyline { stroke: var(--tone) }
.callout circle { fill: white }
.callout text { fill: var(--tone); font-size: 16px }
