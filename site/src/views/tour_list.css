.tour { display: grid; grid-template-columns: minmax(0, 1fr); align-content: start; gap: 0.5rem }
h2 { margin: 0.5rem 0.5rem 0; font-size: 0.75rem; letter-spacing: 0.08em; text-transform: uppercase; color: var(--muted-foreground); overflow-wrap: anywhere }
ul { display: grid; grid-template-columns: minmax(0, 1fr); gap: 0.25rem; margin: 0; padding: 0; list-style: none }
li { align-self: center; margin: 0 }

.show {
  display: grid;
  grid-template-columns: auto minmax(0, 1fr);
  gap: 0 0.625rem;
  width: 100%;
  padding: 0.5rem;
  border-radius: var(--radius);
  text-align: start;
}

.show:hover { background: var(--muted) }
.show[aria-current="true"] { background: var(--accent) }
.venue { align-self: end; overflow: hidden; font-weight: 600; text-overflow: ellipsis; white-space: nowrap }
.detail { align-self: start; color: var(--muted-foreground); font-size: 0.75rem }

.size {
  grid-row: span 2;
  display: grid;
  place-content: center;
  width: 2.5rem;
  height: 2.5rem;
  border: 1px solid var(--border);
  border-radius: 6px;
  line-height: 1;
  text-align: center;
}

.size small { color: inherit; font-size: 0.625rem }
.size.is-short { border-color: var(--destructive); color: var(--destructive) }
[aria-current="true"] .size { border-color: transparent; background: var(--foreground); color: var(--background) }

/* A long tour scrolls by itself, so that the desk stays beside whichever show is chosen. */
@media (min-width: 60.01rem) {
  .tour { position: sticky; top: 0; align-self: start; max-height: calc(100dvh - 3.5rem); overflow-y: auto; padding: 2px }
}

@media (max-width: 60rem) {
  .tour { margin-bottom: 0.5rem }
  ul { display: flex; overflow-x: auto; padding-bottom: 0.25rem }
  li { flex: none; max-width: 14rem }
}
