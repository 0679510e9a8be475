h2 { margin: 0 }
.tools { align-items: end; gap: 20px 10px; margin: 10px 0 22px }

.side { position: relative; width: 148px; max-width: calc(50% - 5px); margin: 0; font-size: 13px; font-weight: 400 }
.input, .input input { width: 100%; min-width: 0 }
.input input { font-family: var(--font-mono) }
.refused .input { outline: 2px solid var(--alarm) }

/* A complaint has its room already, so that nothing moves as it comes and goes. */
.refused small { position: absolute; top: calc(100% + 4px); font-size: 10px; line-height: 1; white-space: nowrap; color: var(--alarm) }
