input { max-width: 26rem }
.recipe { display: grid; grid-template-rows: auto 1fr auto; gap: 0.6rem; padding: 1rem }
.recipe p { font-size: 0.9rem; overflow-wrap: anywhere }
.line { display: flex; align-items: center; gap: 0.6rem }
.badge { margin-right: 0.25rem }
