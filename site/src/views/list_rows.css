.item { display: grid; grid-template-columns: minmax(0, 1fr) auto; align-items: center; padding-right: 0.4rem }
.item:not(:first-child) { border-top: 1px solid var(--border) }

label {
  display: flex;
  align-items: center;
  gap: 0.75rem;
  width: auto;
  padding: 0.55rem 0.4rem 0.55rem 1rem;
  font-weight: 400;
  cursor: pointer;
}

input { flex: none; width: 1.4rem; height: 1.4rem; margin: 0 }
.picture { font-size: 1.4rem }
.purchase { margin-right: 0.5rem; color: var(--muted-foreground) }
.price { font-variant-numeric: tabular-nums }
.ticked .name, .ticked .price { color: var(--muted-foreground); text-decoration: line-through }
.ticked .picture { opacity: 0.4 }
[aria-expanded="true"] { rotate: 180deg }

.why {
  grid-column: 1 / -1;
  margin: 0 0.6rem 0.75rem 3.1rem;
  padding: 0.6rem 0.9rem;
  border-radius: 10px;
  background: var(--table-top);
  font-size: 0.92rem;
}

@media print {
  label { padding-block: 0.15rem; font-size: 0.85rem }
}
