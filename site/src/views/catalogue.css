h2 { margin: 0 }
.tools { margin: 10px 0 }
.title { font: 16px var(--font-book); color: var(--vellum); text-align: start; white-space: normal; cursor: pointer }
.title:hover { text-decoration: underline }
small, .unusable { display: block }
.unusable { color: var(--alarm) }
