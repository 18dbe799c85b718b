.tiles { grid-template-columns: repeat(auto-fill, minmax(min(13rem, 46%), 1fr)) }
.leftover { display: flex; align-items: center; gap: 0.7rem; padding: 0.7rem }
.amount { color: var(--leaf); font-weight: 600 }
.urgent .leftover { border-color: var(--carrot) }
.urgent .amount { color: light-dark(#9a4a00, var(--carrot)) }
.badge { white-space: normal }

.jar {
  position: relative;
  display: grid;
  flex: none;
  place-items: center;
  width: 2.8rem;
  height: 3.9rem;
  overflow: hidden;
  border: 2px solid var(--glass);
  border-top-width: 7px;
  border-radius: 6px 6px 12px 12px;
}

.level { position: absolute; inset: auto 0 0; background: var(--carrot); opacity: 0.4 }
.picture { position: relative; font-size: 1.35rem }

@media (prefers-reduced-motion: no-preference) {
  .level { transition: height 0.5s }
}

@media (max-width: 600px) {
  .leftover { gap: 0.5rem; padding: 0.55rem; font-size: 0.9rem }
  .jar { width: 2.3rem }
}
