.inputs { display: grid; grid-template-columns: minmax(0, 1fr); gap: 0.375rem; margin: 0; padding: 0; list-style: none }
li { display: grid; grid-template-columns: minmax(0, 4fr) minmax(0, 3fr) minmax(0, 4fr) auto; gap: 0.25rem 0.375rem; margin: 0 }
li > :is(input, select) { width: 100%; min-width: 0 }
.add { justify-self: start }

.extra { grid-column: 1 / -1; display: flex; align-items: center; gap: 0.5rem; margin-bottom: 0.25rem; padding-inline-start: 0.75rem }
.extra > span { flex: none; color: var(--muted-foreground); font-size: 0.8125rem; font-weight: 400 }
.extra > input { width: 5rem }
.extra > :global(.multi-select) { flex: 1; min-width: 0 }
