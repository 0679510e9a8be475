h2 { outline: none }
.question { min-width: 0; margin: 18px 0; padding: 0; border: 0 }
legend { font: 18px var(--font-book); color: var(--vellum); overflow-wrap: anywhere }
legend small { font: 13px var(--font-sans) }
.choices { gap: 8px 22px }
label { margin: 0 }
