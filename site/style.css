@import "stet/look";

@palette { color: #3fe0e0; gray: cool }

:root {
  --radius: 6px;
  --font-size: 14px;
  --spacing: 3.5px;
  --font-mono: ui-monospace, "SF Mono", Menlo, Consolas, "DejaVu Sans Mono", monospace;
  --font-book: "Iowan Old Style", Palatino, Georgia, serif;

  --night: #070b11;
  --panel: #0c131c;
  --line: #1b2836;
  --line-strong: #3a5166;
  --glow: #3fe0e0;
  --vellum: #f3e3c0;
  --good: #5fe3a1;
  --caution: #ffb03b;
  --alarm: #ff6b7d;
}

/* Whatever shows how an opening is held takes its color from --tone. */
.supported { --tone: var(--good) }
.hanging { --tone: var(--caution) }
.past_limit { --tone: var(--alarm) }
.toned { color: var(--tone) }

html, body { background: var(--night); color-scheme: dark }
.console { display: flex; flex-direction: column; min-height: 100dvh; background: var(--night) }

.panel {
  display: flex;
  flex-direction: column;
  min-width: 0;
  border: 1px solid var(--line);
  border-radius: 10px;
  background: var(--panel);
}

/* A drawing's backdrop, ruled like a cutting mat. */
.stage {
  position: relative;
  flex: 1;
  min-height: 250px;
  overflow: hidden;
  background:
    radial-gradient(ellipse at 50% 75%, #3fe0e012, transparent 70%),
    linear-gradient(#ffffff07 1px, transparent 1px) center / 24px 24px,
    linear-gradient(90deg, #ffffff07 1px, transparent 1px) center / 24px 24px,
    #060a10;
}

.eyebrow {
  margin: 0;
  font: 500 11px var(--font-mono);
  letter-spacing: 0.1em;
  text-transform: uppercase;
  color: var(--glow);
}

.panel-head {
  display: flex;
  flex-wrap: wrap;
  align-items: center;
  justify-content: space-between;
  gap: 6px;
  min-height: 46px;
  padding: 6px 10px 6px 14px;
  border-bottom: 1px solid var(--line);
}

.readings { display: flex; flex-wrap: wrap; justify-content: space-between; gap: 6px 10px; margin: 0; padding: 9px 14px; border-top: 1px solid var(--line) }
.readings > div { display: block }
.readings dt { font-size: 12px; color: var(--muted-foreground) }
.readings dd { margin: 0; font: 15px var(--font-mono); color: var(--tone, var(--foreground)) }

dialog { --background: var(--panel); --popover: var(--panel); --card: var(--panel); background: var(--panel) }
dialog h2 { font: 500 22px var(--font-book); color: var(--vellum) }
dialog.roomy { width: min(980px, 94vw); max-width: none }

/* Its fields stay where they are, however much shows under them. */
dialog.tall { height: 94dvh }

.blocked { align-items: center; justify-content: center; margin: 0; padding: 48px; font: 20px/1.4 var(--font-book); text-align: center }
.rescue { flex-flow: row wrap; align-items: center; justify-content: space-between; gap: 8px; margin: 10px 10px 0; padding: 9px 14px; border-color: var(--alarm) }

/* The panels are in one column on a phone, two on a tablet, and beside the form on a desk. */
.workbench { display: grid; grid-template-columns: minmax(0, 1fr); gap: 10px; padding: 10px }
.workbench > aside { order: 1 }

@media (min-width: 760px) {
  .workbench { grid-template-columns: minmax(0, 5fr) minmax(0, 4fr) }
  .workbench > :is(aside, .verdict, .run, .blocked) { grid-column: span 2 }
}

@media (min-width: 1100px) {
  .workbench { flex: 1; grid-template: auto 1fr auto / 244px minmax(0, 5fr) minmax(0, 4fr) }
  .workbench > aside.panel { grid-area: 1 / 1 / span 3 }
  .blocked { grid-row: span 2 }
  .verdict + .blocked { grid-row: auto }
}

@page { margin: 8mm }
@page a4 { size: A4 portrait }
@page letter { size: letter portrait }
@page a3 { size: A3 portrait }
@page tabloid { size: 11in 17in }

.printout { display: none }

/* The console never reaches paper, since it also shows patterns that may not be printed. */
@media print {
  html, body { margin: 0; background: white; color-scheme: light }
  .console { display: none !important }
  .printout { display: block !important; color: black; background: white }
  .printout .sheet { break-before: page; break-inside: avoid }
  .a4 { page: a4 }
  .letter { page: letter }
  .a3 { page: a3 }
  .tabloid { page: tabloid }
}
