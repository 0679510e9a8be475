.cradles { display: flex; flex: 1 1 100%; flex-wrap: wrap; align-items: center; gap: 6px 10px }
ul { display: flex; flex: 1 1 280px; flex-wrap: wrap; gap: 6px; margin: 0; padding: 0; list-style: none }
li { display: flex; flex-wrap: wrap; align-items: center; margin: 0; border: 1px dashed var(--line-strong); border-radius: 8px; font-size: 13px }
.made { border-style: solid; background: var(--night) }
.about { padding: 4px 10px }
.wanted { color: var(--caution) }
.actions { display: flex; margin-inline-start: auto }
button { flex: none }
