.sheet { display: block; max-width: none; background: white }
.window { max-width: none; overflow: hidden }
text { font: 2.8px var(--font-sans); fill: black }
.sheet-number, .entry { font-size: 4.5px; font-weight: 700 }
.join text { font-size: 2.4px }
path, circle { fill: none; stroke: black; stroke-width: 0.15 }
