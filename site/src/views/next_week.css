/* The whole row is the target, and its box is on the thumb's side. */
.mark label { display: flex; align-items: center; gap: 0.5rem; width: auto; min-height: 44px; padding: 0.35rem 0; font-weight: 400; cursor: pointer }
.mark:not(:first-child) { border-top: 1px solid var(--border) }
.mark input { flex: none; width: 1.4rem; height: 1.4rem; margin: 0 }
.mark p { padding-bottom: 0.45rem; font-size: 0.92rem }

.spoiling { display: grid; gap: 0.35rem; padding: 0.55rem 0 }
.food { display: flex; align-items: baseline; gap: 0.5rem }
.segmented { display: grid; grid-template-columns: repeat(3, minmax(0, 1fr)); width: 100% }
.segmented button { min-height: 44px; padding-inline: 0 }
.segmented button[aria-pressed="true"] { background: var(--leaf); color: var(--paper) }

/* The buttons stay in reach while a long list scrolls behind them. */
form:has(.mark, .spoiling) > footer {
  position: sticky;
  bottom: -1.5rem;
  margin-bottom: -1.5rem;
  padding-bottom: 1rem;
  background: var(--popover);
}

footer p { flex-basis: 100%; font-size: 0.92rem }
.mark input, .spoiling button { scroll-margin-bottom: 7rem }
