.stepper { display: flex; align-items: center; gap: 4px }
output { min-width: 7.2em; font: 17px var(--font-book); color: var(--vellum); text-align: center }
