.instructions { width: 185mm; padding: 4mm; font-size: 10pt; line-height: 1.4 }
h2 { margin: 0 0 3mm; font: 500 18pt var(--font-book); overflow-wrap: anywhere }
p { margin: 0 0 2mm }
.full-title { font-weight: 700; overflow-wrap: anywhere }
.reminder { font-weight: 700 }
.caution { padding: 2mm 3mm; border: 1px solid; font-weight: 700 }

figure { margin: 5mm 0 2mm }
figcaption { color: black; font-size: 8pt; text-align: center }
.map { --scaling: non-scaling-stroke; --weight: 1px; display: block; width: 100%; height: 97mm }
.map rect { fill: none; stroke: black; stroke-width: 0.3; vector-effect: non-scaling-stroke }
.map text { font: 700 30px var(--font-sans); text-anchor: end }

@media screen {
  .caution { border-radius: var(--radius); color: var(--caution); font-weight: 400 }
}
