p { margin: 0 }
.setups { display: grid; grid-template-columns: minmax(0, 1fr); gap: 0.375rem; margin: 0; padding: 0; list-style: none }
.setups:empty { display: none }
.setup { margin: 0; border: 1px solid var(--border); border-radius: var(--radius) }
.setup.tonight { border-color: var(--tape); background: color-mix(in oklab, var(--tape) 12%, transparent) }

.summary { display: grid; grid-template-columns: minmax(0, 1fr) auto auto; align-items: center; gap: 0 0.625rem; width: 100%; padding: 0.4rem 0.75rem; text-align: start }
.summary > :global(svg) { color: var(--muted-foreground) }
.summary small { grid-column: 1 / -1; color: var(--muted-foreground) }
.summary .caveat { color: var(--primary-text) }
.title { overflow-wrap: anywhere }
.tag { display: inline-block; margin-inline-start: 0.5rem; padding: 0 0.4rem; border-radius: 3px; background: var(--tape); color: #1b1917; font-size: 0.75rem; font-weight: 600 }
.price { font-size: 0.8125rem; white-space: nowrap }
.price b { color: var(--primary-text) }

.fields { display: grid; grid-template-columns: minmax(0, 1fr); gap: 0.625rem; padding: 0.625rem 0.75rem; border-top: 1px solid var(--border) }
.fallback { display: grid; grid-template-columns: minmax(0, 1fr) 5rem auto; align-items: end; gap: 0.375rem }
.fallback input { width: 100% }

footer { display: flex; flex-wrap: wrap; align-items: center; gap: 0.25rem 0.75rem }
