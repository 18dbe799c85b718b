.aisles { --gap: 1.4rem }
.aisle h2 { margin: 0 0 0.45rem 0.2rem; color: var(--leaf); font-size: 1.2rem }
.panel { --gap: 0.6rem; padding: 1.1rem }
.pair { display: grid; grid-template-columns: minmax(0, 2fr) minmax(0, 3fr); gap: 0.6rem }
.at-home { display: flex; flex-wrap: wrap; gap: 0.35rem }

.progress {
  position: sticky;
  top: 3.8rem;
  z-index: 2;
  display: grid;
  gap: 0.4rem;
  padding: 0.7rem 1rem 0.9rem;
  box-shadow: 0 4px 12px rgb(60 40 0 / 0.08);
}

.figures { display: flex; flex-wrap: wrap; justify-content: space-between; align-items: baseline }
.total { font-size: 1.3rem }
progress { width: 100% }

@media screen and (min-width: 901px) and (min-height: 700px) {
  .aside { position: sticky; top: 3.8rem }
}

@media print {
  .aisles { display: block; columns: 2 }
  .aisle { margin-bottom: 0.8rem; break-inside: avoid }
  .progress { position: static; column-span: all; margin-bottom: 0.8rem; box-shadow: none }
}
