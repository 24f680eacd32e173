section { display: grid; grid-template-columns: minmax(0, 1fr); gap: 0.5rem }
h3, p { margin: 0 }
h3 { font-size: 0.9375rem }
ul { display: grid; grid-template-columns: minmax(0, 1fr); gap: 0.375rem; margin: 0; padding: 0; list-style: none }
li { margin: 0; padding: 0.5rem 0.75rem; border: 1px dashed var(--border); border-radius: var(--radius) }
.add { justify-self: start }

.song { flex: 1; display: flex; align-items: center; gap: 0.25rem; min-width: 0 }
.words { flex: 1; display: grid; gap: 0.2rem; min-width: 0; overflow-wrap: anywhere }
.words small { color: var(--muted-foreground) }
.instruments { display: flex; flex-wrap: wrap; gap: 3px }
.instruments span { padding: 0 0.35rem; border-radius: 3px; background: color-mix(in oklab, var(--tape) 35%, transparent); font-size: 0.75rem }
