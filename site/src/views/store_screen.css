.panel { --gap: 0.7rem; padding: 1.1rem }
.product { color: var(--leaf); font-weight: 600 }
.offers { white-space: normal }
