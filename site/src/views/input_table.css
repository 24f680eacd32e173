.input-list :global(:is(td, th)) { height: auto; padding: 0.25rem 0.5rem; white-space: normal }

.input-list :global(:is(td, th):first-child) { width: 3rem }

.input-list :global(:is(th, th *)) { white-space: nowrap }
small { color: var(--muted-foreground) }

.channel {
  display: inline-block;
  min-width: 2rem;
  border-radius: 4px;
  font-variant-numeric: tabular-nums;
  text-align: center;
  white-space: nowrap;
}

.channel[data-hue] { background: var(--tape); color: #1b1917; font-weight: 700; print-color-adjust: exact }

.place { display: flex; align-items: center; gap: 0.125rem }
.pin { flex: none; width: 1.75rem; min-width: 0; height: 1.75rem; min-height: 0; margin-block: -0.25rem; padding: 0; outline-offset: -2px; color: var(--muted-foreground) }
.pin.met { color: var(--primary-text); opacity: 1 }
.pin.met :global(svg) { fill: currentColor }
.pin.missed { color: var(--destructive); opacity: 1 }
.pin:disabled:not(.met, .missed) { visibility: hidden }

@media (max-width: 40rem) {
  .input-list :global(:is(td, th)) { padding-inline: 0.25rem; font-size: 0.8125rem }
  .input-list :global(:is(td, th):first-child) { width: auto }
}

@media print {
  .input-list :global(:is(td, th)) { padding: 0.1rem 0.35rem; font-size: 9.5pt }

  /* A word may break anywhere, so each column keeps room for one of the usual length. */
  .input-list :global(td:not(:first-child)) { min-width: 6.5em }
}
