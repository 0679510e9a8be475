.reach { padding: 16px 14px 0 }

/* Its fine lines are the edges of the leaves. */
.track { position: relative; height: 20px; border-inline: 4px solid #7a5230; background: repeating-linear-gradient(90deg, #f3e3c030 0 1px, transparent 1px 4px) }

.stretch { position: absolute; inset-block: 0; border: 1px solid var(--glow); border-radius: 3px; background: #3fe0e030; opacity: 0.45 }
.stretch.showing { box-shadow: 0 0 10px #3fe0e088; opacity: 1 }

.bookmark { position: absolute; inset-block: -4px; width: 2px; translate: -50%; background: var(--tone) }
.bookmark.showing { top: -10px; width: 4px; border-radius: 2px; box-shadow: 0 0 8px var(--tone) }

.scale { display: flex; justify-content: space-between; gap: 12px; margin-top: 6px; font-size: 12px }
.scale span { color: var(--muted-foreground); white-space: nowrap }
.scale p { margin: 0; text-align: center }
