.basics { display: grid; grid-template-columns: 4.5rem minmax(0, 1fr) 3.8rem; gap: 0.6rem }
.halves { display: grid; grid-template-columns: repeat(auto-fit, minmax(min(18rem, 100%), 1fr)); gap: 1rem }
.halves label { align-content: start }
.ingredients { min-height: 14rem; max-height: none; line-height: 1.7 }
.preview { padding: 0.6rem 1rem; border-radius: 10px; background: var(--table-top) }
.preview h3 { margin-bottom: 0.2rem; font-size: 1rem }
.reading { display: flex; flex-wrap: wrap; justify-content: end; align-items: baseline; column-gap: 1rem; line-height: 1.7; overflow-wrap: anywhere }
.reading span { margin-inline-end: auto }
