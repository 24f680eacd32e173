.editor {
  display: grid;
  grid-template-columns: minmax(0, 1fr);
  gap: 1rem;
  padding: 1rem;
  border: 1px solid var(--border);
  border-top: 0.3rem solid var(--tape);
  border-radius: var(--radius);
  background: var(--card);
}

/* The editor stays in view beside a long outline. */
@media (min-width: 50.01rem) {
  .editor { position: sticky; top: 0.75rem }
}

header { display: flex; align-items: end; gap: 0.5rem }
header label { flex: 1 }
header input { font-weight: 700 }
