h2 { margin: 0 }
.tools { align-items: end; gap: 20px 10px; margin: 10px 0 22px }

@media (max-width: 759px) {
  .tools > button { flex: 1 1 200px }
}

.side { position: relative; width: 148px; max-width: calc(50% - 5px); margin: 0; font-size: 13px; font-weight: 400 }
.input, .input input { width: 100%; min-width: 0 }
.input input { font-family: var(--font-mono) }
.refused .input { outline: 2px solid var(--alarm) }

/* A complaint has its room already, so that nothing moves as it comes and goes. */
.refused small { position: absolute; top: calc(100% + 4px); font-size: 10px; line-height: 1; white-space: nowrap; color: var(--alarm) }

section { margin-top: 14px; padding-top: 12px; border-top: 1px solid var(--line); overflow-wrap: anywhere }
section p, .parted ul { margin: 8px 0 0 }

.books { display: grid; grid-template-columns: repeat(auto-fill, minmax(min(290px, 100%), 1fr)); gap: 10px 16px; margin: 8px 0 0; padding: 0; list-style: none }
.books li { margin: 0 }
.books strong { font: 16px var(--font-book); color: var(--vellum) }
.books small { display: block }
.left-out small:not(.finished) { color: var(--caution) }

.order { margin: 0; font-size: 16px }

.findings { margin-bottom: 14px; padding: 6px 14px; border: 1px solid var(--good); border-radius: 8px; overflow-wrap: anywhere }
.findings:has(.warned) { border-color: var(--caution) }
.findings:has(.unusable) { border-color: var(--alarm) }
.findings :is(p, ul) { margin: 4px 0 }
.warned { color: var(--caution) }
.unusable { font-weight: 700; color: var(--alarm) }
