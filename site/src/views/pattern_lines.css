/* With no variables set, this is black ink on paper. */
polygon, polyline, path { fill: none; stroke-width: var(--weight, 0.25px); stroke-linejoin: round; vector-effect: var(--scaling, none) }

.cut { stroke: var(--cut, black) }
polygon.cut { fill: var(--stock, none) }
.mountain { stroke: var(--mountain, black); stroke-dasharray: 4 2 }
.valley { stroke: var(--valley, black); stroke-dasharray: 6 1.5 1 1.5 }
.guide { stroke: var(--faint, black); stroke-dasharray: 0.7 2.3 }
.glue { stroke: var(--glue, black); stroke-width: calc(var(--weight, 0.25px) * 0.5) }

text {
  font-family: var(--font-mono);
  text-anchor: middle;
  dominant-baseline: central;
  fill: var(--faint, black);
  stroke: var(--ground, white);
  stroke-width: 0.25em;
  paint-order: stroke;
}

.legend { display: flex; flex-wrap: wrap; justify-content: center; gap: 2px 10px; margin: 0; padding: 6px; font-size: 11px; list-style: none }
.legend li { display: flex; align-items: center; gap: 4px; margin: 0 }
.legend svg { width: var(--swatch, 16mm) }
