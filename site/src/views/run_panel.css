form { display: flex; flex-direction: row; gap: 6px; margin: 0 }
input { width: 215px }
.counting { flex: 1 1 240px; font-size: 12px; text-align: end }
.complaint { flex-basis: 100%; color: var(--alarm); text-align: end }
p { margin: 0; padding: 22px 14px }

.openings { display: flex; flex-wrap: wrap; gap: 6px; margin: 0; padding: 10px; list-style: none }
.openings :global(li) { display: flex; align-items: center; gap: 0; padding: 0 2px; border: 1px solid var(--line); border-radius: 8px; background: var(--night) }
.openings :global(li:has(.opening[aria-pressed=true])) { border-color: var(--vellum); box-shadow: 0 0 12px #ffe6b826 }
.opening { display: grid; justify-content: start; padding: 6px 0; text-align: start; cursor: pointer }
.opening strong { font: 16px var(--font-book); color: var(--vellum) }
.opening small { font-size: 12px; color: var(--muted-foreground) }

@media (max-width: 480px) {
  .openings :global(li), .opening { flex: 1 1 100% }
}
