.verdict {
  flex-flow: row wrap;
  align-items: center;
  gap: 8px 14px;
  padding: 9px 14px;
  border-color: color-mix(in srgb, var(--tone) 35%, var(--panel));
  background: linear-gradient(90deg, color-mix(in srgb, var(--tone) 12%, var(--panel)), var(--panel) 70%);
}

.lamp { display: flex; font-size: 22px; color: var(--tone); filter: drop-shadow(0 0 8px var(--tone)) }
.words { flex: 1 1 240px }
h2 { margin: 0; font: 500 22px/1.2 var(--font-book); color: var(--tone) }
p { margin: 0 }
.advised { border-color: var(--tone); color: var(--tone) }
.undecided { --tone: var(--line-strong) }
