.desk {
  display: grid;
  grid-template-columns: minmax(0, 1fr);
  gap: 0.75rem;
  padding: 1rem 1.25rem;
  border-inline: 0.625rem solid #8a5630;
  border-radius: 12px;
  background: linear-gradient(#2a2724, #1b1917);
  color: var(--foreground);
  box-shadow: 0 10px 24px -14px #000a;
}

header { display: flex; flex-wrap: wrap; align-items: center; gap: 0.5rem 1rem }
hgroup { min-width: 0 }
h2 { margin: 0; font-size: 1.375rem; overflow-wrap: anywhere }
hgroup p { margin: 0; color: var(--muted-foreground) }

button.small { background: #ffffff1a }
button.small:hover:enabled { background: #ffffff2e }

.readout { display: flex; gap: 0.5rem; margin: 0; margin-inline-start: auto }
.readout div { min-width: 6.5rem; padding: 0.3rem 0.75rem; border-radius: 6px; background: #0e0d0c; box-shadow: inset 0 1px 4px #000 }
dt { color: var(--muted-foreground); font-size: 0.6875rem; letter-spacing: 0.06em; text-transform: uppercase }
dd { margin: 0; color: #8fe39a; font: 700 1.5rem / 1.15 var(--font-mono, monospace) }
dd small { font-size: 0.8125rem; font-weight: 400 }
dd.hurts { color: #ffb347 }
dd.short { color: #ff8577 }

.played { display: flex; flex-wrap: wrap; align-items: center; gap: 0.625rem; min-height: 3.7rem; color: var(--muted-foreground) }
.played p { flex: 1 1 14rem; margin: 0 }

@media (max-width: 40rem) {
  .desk { padding: 0.75rem; border-inline-width: 0.3rem }
  .readout { width: 100% }
  .readout div { flex: 1 }
}
