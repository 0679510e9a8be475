.top-bar {
  display: flex;
  flex-wrap: wrap;
  align-items: center;
  justify-content: space-between;
  gap: 8px;
  padding: 8px 10px;
  border-bottom: 1px solid var(--line);
}

h1 { display: flex; align-items: center; gap: 10px; margin: 0; font: 500 20px var(--font-book); color: var(--vellum) }
h1 svg { width: 30px; fill: none; stroke: var(--glow); stroke-width: 1.8; stroke-linejoin: round; filter: drop-shadow(0 0 4px var(--glow)) }
.book { stroke: var(--vellum) }

nav { display: flex; flex: 1 1 100%; flex-wrap: wrap; gap: 4px; order: 1; min-width: 0 }
.help { margin-left: auto }
.picker { display: flex; align-items: center; gap: 2px; width: 350px; max-width: 100% }
.picker button { flex: none }
.entry { margin-right: 6px; font: 13px var(--font-mono); white-space: nowrap; color: var(--vellum) }
select { flex: 1; width: 0; min-width: 0 }

@media (min-width: 1270px) {
  h1 { width: 246px; padding-left: 6px }
  nav { flex-basis: 0; order: 0 }
}
