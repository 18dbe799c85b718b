.sample { padding: 0.6rem 1rem; border-radius: 14px; background: var(--leaf-tint) }
.sample button:not(.ghost) { background: var(--paper) }
.sample .grow { min-width: 14rem }

.day {
  display: grid;
  grid-template-columns: 3rem minmax(0, 1fr) auto;
  align-items: center;
  column-gap: 0.25rem;
  min-height: 4.4rem;
  padding: 0.4rem 0.75rem 0.4rem 1.1rem;
}

.day + .day { border-top: 1px solid var(--border) }
.day h2 { color: var(--leaf); font-size: 1.15rem }
.dinners { grid-area: 1 / 2; min-height: 2.8rem }
.dinners > :global(li) { padding: 0.2rem 0; border: 0; background: var(--paper); box-shadow: none }
.dinner { display: flex; flex: 1; align-items: center; gap: 0.6rem; min-width: 0 }
.name { text-align: start; white-space: normal }
.name:hover { text-decoration: underline }
.add { grid-area: 1 / 3; color: var(--muted-foreground) }

.free .add {
  z-index: 1;
  grid-area: 1 / 2;
  justify-self: start;
  margin-left: 2.1rem;
  border: 1px dashed var(--muted-foreground);
}

@media (max-width: 600px) {
  .day { padding-inline: 0.7rem 0.3rem }
  .day:not(.free) .dinners { grid-area: 2 / 1 / 3 / 4 }
  .dinner { gap: 0.3rem }
  .plate { width: auto; background: none; font-size: 1.3rem }
  .day:not(.free) .add { height: 2rem; min-height: 0 }
}
