.outline { display: grid; grid-template-columns: minmax(0, 1fr); align-content: start }
.legend { display: flex; justify-content: end; gap: 0.5rem; padding-inline: 0.5rem; color: var(--muted-foreground); font-size: 0.6875rem }
.legend span:last-child { width: 3.5rem; text-align: end }

.band { display: flex; width: 100%; min-height: 2rem; align-items: center; padding: 0 0.5rem; border-radius: 6px; text-align: start }
.band:hover { background: var(--muted) }
.band[aria-current="true"] { background: var(--accent) }

footer { display: flex; align-items: center; justify-content: space-between; gap: 0.5rem; margin-top: 0.5rem }
