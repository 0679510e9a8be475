svg { grid-column: 1 / -1; width: 100%; height: 122px; overflow: visible }
polygon { stroke: var(--vellum); stroke-width: 0.7; stroke-linejoin: round }
.binding { fill: #4b3522 }
.spine { fill: none; stroke: #c99a63; stroke-width: 3; stroke-linejoin: round }
.leaves { fill: #2a2820 }
text { font: 10px var(--font-mono); fill: var(--muted-foreground); text-anchor: middle }
.unmeasured :is(polygon, polyline) { opacity: 0.4 }
