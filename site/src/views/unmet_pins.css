.unmet { overflow-wrap: anywhere }
.unmet > div { flex: 1; min-width: 0 }
ul { display: grid; gap: 0.375rem; margin: 0.25rem 0 0; padding: 0; list-style: none }
li { display: flex; align-items: center; gap: 0.75rem; margin: 0 }
li button { flex: none }
