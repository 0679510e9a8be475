svg { position: absolute; inset: 0; width: 100%; height: 100%; stroke-linejoin: round }
.face { fill: #17606a; fill-opacity: 0.38; stroke: var(--glow); stroke-width: 0.7 }
.rib { fill: #232a55; fill-opacity: 0.6; stroke: var(--glue); stroke-width: 0.7 }
.edge { fill: #c9ffff; stroke: var(--glow); stroke-width: 0.8; filter: drop-shadow(0 0 3px var(--glow)) }

.scrubber { display: flex; align-items: center; gap: 10px; padding: 3px 14px; font-size: 12px }
.scrubber input { flex: 1 }
