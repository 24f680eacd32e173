.panel { padding: 0 }
.halves { display: grid; grid-template-columns: repeat(2, minmax(0, 1fr)); align-items: start; gap: 1.5rem }

@media screen {
  .paper-only { display: none }
}

@media (max-width: 50rem) {
  .halves { grid-template-columns: minmax(0, 1fr) }
}
