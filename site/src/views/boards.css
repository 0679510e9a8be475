.batch { display: flex; flex-wrap: wrap; align-items: center; justify-content: space-between; gap: 8px 16px; margin-top: 14px; padding-top: 12px; border-top: 1px solid var(--line) }
h3 { margin: 0; font: 500 16px var(--font-sans) }

.key { display: flex; gap: 10px; margin: 0; padding: 2px 8px; border-radius: 4px; font-size: 11px; list-style: none; color: black; background: #f4efe4 }
.key li { display: flex; align-items: center; gap: 4px; margin: 0 }
.key span { width: 14px; border-top: 2px solid }

.boards { display: grid; flex-basis: 100%; grid-template-columns: repeat(auto-fill, minmax(min(380px, 100%), 1fr)); gap: 10px }
/* A show may have hundreds of boards, so only those in view are laid out. */
figure { position: relative; margin: 0; content-visibility: auto; contain-intrinsic-height: auto 400px }
figcaption { position: absolute; bottom: 12px; margin: 0; padding: 2px 8px; border-radius: 4px; font-size: 13px; background: var(--panel) }

/* The zoom's buttons share a row with the caption, so that they hide no piece. */
.plot { display: block; width: 100%; margin-bottom: 48px; background: #f4efe4 }
path { fill: none; stroke-width: 1px; stroke-linejoin: round; vector-effect: non-scaling-stroke }
.pen path { stroke-width: 0.3px }
text { font-family: monospace; text-anchor: middle; fill: black; stroke: none }
