.receipt {
  position: relative;
  display: grid;
  grid-template-columns: minmax(0, 1fr);
  gap: 0.7rem;
  padding: 1.25rem 1.4rem;
  background: var(--paper);
  filter: drop-shadow(0 2px 5px rgb(60 40 0 / 0.16));
}

/* This draws the torn edge. */
.receipt::after {
  content: "";
  position: absolute;
  inset: 100% 0 auto;
  height: 7px;
  background: conic-gradient(from -45deg at bottom, var(--paper) 90deg, transparent 0) 0 / 14px;
}

h2, .nothing { text-align: center }
.rows, .sum, h3 { font-family: ui-monospace, Menlo, Consolas, "Liberation Mono", monospace }

.rows {
  max-height: 24rem;
  overflow: auto;
  padding-block: 0.3rem 0.6rem;
  border-block: 1px dashed var(--muted-foreground);
  font-size: 0.82rem;
  scrollbar-width: thin;
}

h3 {
  margin-top: 0.6rem;
  color: var(--leaf);
  font-size: 0.72rem;
  letter-spacing: 0.1em;
  text-transform: uppercase;
}

.receipt-row, .sum { display: flex; justify-content: space-between; align-items: baseline; gap: 1rem }
.receipt-row { overflow-wrap: anywhere }
.receipt-row :last-child { flex: none }
.nothing { padding-block: 2rem }
.total { font-size: 1.6rem }
