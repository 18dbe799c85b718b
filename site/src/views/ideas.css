.idea, .heading { display: flex; align-items: center; gap: 0.6rem; text-align: start }
.idea { padding: 0.7rem }
.idea:hover { border-color: var(--leaf) }
.thrifty { background: var(--leaf-tint) }
.cost { color: var(--leaf); font-weight: 600; font-variant-numeric: tabular-nums }
.suggestion { display: grid; grid-template-rows: auto 1fr auto; gap: 0.5rem; padding: 0.9rem 1rem }
.suggestion p { font-size: 0.9rem; overflow-wrap: anywhere }
.rescues { font-weight: 600 }
