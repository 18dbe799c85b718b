.stock-form {
  display: grid;
  grid-template-columns: minmax(0, 3fr) minmax(0, 2fr) auto auto;
  align-items: center;
  gap: 0.6rem;
  max-width: none;
  padding: 1rem;
}

.stock-form p { grid-column: 1 / -1 }

.stock {
  display: grid;
  grid-template-columns: auto minmax(0, 1fr) auto auto;
  align-items: center;
  column-gap: 0.6rem;
  padding: 0.55rem 0.5rem 0.55rem 1rem;
}

.stock:not(:first-child) { border-top: 1px solid var(--border) }
.stock input { width: 7rem; text-align: end }
.notes { display: flex; flex-wrap: wrap; grid-column: 2 / -1; column-gap: 0.3rem }
.notes .badge { margin-top: 0.3rem }
.picture { font-size: 1.4rem }
.staples { --gap: 0.6rem; padding: 1.1rem }

@media (max-width: 600px) {
  .stock-form { grid-template-columns: minmax(0, 1fr) auto }
  .stock-form > :global(:first-child), .stock-form > input { grid-column: 1 / -1 }
}
