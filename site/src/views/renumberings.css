.renumbered { margin: 10px 10px 0; padding: 9px 14px; border-color: var(--caution) }
:global(dialog) .renumbered { margin: 0 0 10px }
.row { flex-wrap: nowrap; justify-content: space-between }
p { margin: 0; color: var(--caution) }
button { flex: none }
ul { margin: 4px 0 0; padding: 0; overflow-wrap: anywhere; list-style: none }
