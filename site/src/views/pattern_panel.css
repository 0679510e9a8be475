.pattern {
  --weight: 1.1px;
  --scaling: non-scaling-stroke;
  --swatch: 20px;
  --cut: var(--glow);
  --stock: #3fe0e012;
  --mountain: var(--vellum);
  --valley: #ff8ad8;
  --glue: #9aa7ff;
  --ground: #0b1a20;
  --faint: #9fb4c6;
}

.aspect { display: flex; flex: 1; flex-direction: column; margin: 0; padding: 0 }
.pattern :global([role=tablist]) { margin: 0; border: 0; box-shadow: none }

.mat { position: absolute; inset: 8px }
.mat :global(.zoomable-frame) { background: none }
.flat { display: block; width: 100%; height: 100% }
.tile { fill: none; stroke: #22344a; vector-effect: non-scaling-stroke }

/* The zoom buttons go in the corner that the pieces leave empty. */
.mat :global(div:has(> button)) { inset: 0 0 auto auto; flex-direction: column }
