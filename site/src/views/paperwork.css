.paperwork { display: grid; grid-template-columns: minmax(0, 1fr); gap: 1rem; overflow-wrap: anywhere }
header { display: flex; flex-wrap: wrap; align-items: center; justify-content: space-between; gap: 0.5rem 1rem }
h2 { margin: 0; font-size: 1.125rem }
hgroup p { margin: 0; color: var(--muted-foreground) }

.sheets { display: grid; grid-template-columns: minmax(0, 8fr) minmax(0, 5fr); align-items: start; gap: 1.5rem 2rem }
.column { display: grid; grid-template-columns: minmax(0, 1fr); gap: 1.5rem }
h3 { margin: 0 0 0.375rem; padding-bottom: 0.375rem; border-bottom: 1px solid var(--border); font-size: 0.9375rem }
h4 { margin: 0.75rem 0 0.125rem; color: var(--muted-foreground); font-size: 0.6875rem; letter-spacing: 0.08em; text-transform: uppercase; break-after: avoid }
ul { margin: 0; padding: 0; list-style: none }
li { display: flex; align-items: baseline; gap: 0.5rem; margin: 0; padding-block: 1px }
/* The mic and player go to the next line together, and break only if they don't fit there either. */
li small { display: inline-block; color: var(--muted-foreground); font-size: 0.9em }
li b { margin-inline-start: auto; font-weight: 500; font-variant-numeric: tabular-nums; white-space: nowrap }
:is([data-kind=rewire], [data-kind=instruments]) li b { flex: 1 0 50%; text-align: end; white-space: normal }
.total { margin-top: 0.25rem; padding-top: 0.25rem; border-top: 1px solid var(--border) }
.total, .total b { font-weight: 700 }

@media screen and (max-width: 50rem) {
  .sheets { grid-template-columns: minmax(0, 1fr) }
}

@media print {
  .sheets { grid-template-columns: minmax(0, 2fr) minmax(0, 1fr); gap: 1.25rem }
  .column { gap: 1rem }
  section { font-size: 9pt; line-height: 1.3 }
  h2 { font-size: 16pt }
}
