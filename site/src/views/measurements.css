aside { display: grid; grid-template-columns: repeat(auto-fit, minmax(200px, 1fr)); align-content: start; gap: 16px 22px; padding: 14px }
fieldset { display: grid; grid-template-columns: 1fr 1fr; align-content: start; gap: 10px; margin: 0; padding: 0; border: 0 }
legend { margin-bottom: 10px }
label { align-content: start; min-width: 0; margin: 0; font-size: 13px; font-weight: 400 }
.whole { grid-column: 1 / -1 }
.titled { display: flex; justify-content: space-between }
.entry { font-family: var(--font-mono); color: var(--vellum) }
select, .input, aside :global(input:not([type=checkbox])) { width: 100%; min-width: 0 }
.input :global(input) { font-family: var(--font-mono) }
.has-complaint .input { outline: 2px solid var(--alarm) }

/* A complaint has its room already, so that nothing moves under the click that brings it on. */
.measure { position: relative; margin-bottom: 14px }
.has-complaint small { position: absolute; top: calc(100% + 3px); font-size: 11px; line-height: 1; color: var(--alarm) }

.input:has([readonly]) { border-style: dashed; background: none; color: var(--muted-foreground) }
