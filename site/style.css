@import "stet/look";

@palette { color: #2f6b45; gray: warm }

:root {
  --radius: 10px;
  --font-size: 15px;
  --font-heading: "Iowan Old Style", "Palatino Linotype", Georgia, serif;
  --table-top: light-dark(#faf6ec, #171512);
  --paper: light-dark(#fff, #25221e);
  --plate: light-dark(#f4ecd9, #38332b);
  --leaf: light-dark(#2f6b45, #86c79c);
  --leaf-tint: light-dark(#e9f2e4, #1e2b21);
  --glass: light-dark(#cdbf9f, #6b6252);
  --carrot: light-dark(#e08a2e, #e9a255);
  --ice: light-dark(#1d5a85, #9fd0f2);
  --ice-tint: light-dark(#e2f0fa, #1b2b38);
}

:root:has(:modal) { overflow: hidden }
body, .shell { background: var(--table-top) }
h1 { font-size: 2.1rem }
h2 { font-family: var(--font-heading); font-size: 1.35rem }
h2, h3, p { margin: 0 }
hgroup p { margin-top: 0.3rem }
.brand { font-family: var(--font-heading); font-size: 1.2rem; color: var(--leaf) }
[tabindex="-1"]:focus { outline: none }

.paper {
  background: var(--paper);
  border: 1px solid var(--border);
  border-radius: 14px;
}

.plate {
  display: grid;
  flex: none;
  place-items: center;
  width: 1.85em;
  height: 1.85em;
  border-radius: 50%;
  background: var(--plate);
  font-size: 1.55rem;
  line-height: 1;
}

.bare-list { margin: 0; padding: 0; list-style: none }
.grow { flex: 1; min-width: 0; overflow-wrap: anywhere }
.grow > small { display: block; color: var(--muted-foreground) }
.name { display: block; font-weight: 600 }
.badge.frozen { background: var(--ice-tint); color: var(--ice) }

/* A heading belongs to what follows it, so it has more room above than below. */
main > .stack:has(> h2) { --gap: 0.7rem }
main > :not(header) + .stack > h2 { margin-top: 1.2rem }

.with-aside {
  display: grid;
  grid-template-columns: minmax(0, 1fr) 21rem;
  gap: 2rem;
  align-items: start;
}

.tiles {
  display: grid;
  grid-template-columns: repeat(auto-fill, minmax(min(17rem, 100%), 1fr));
  gap: 0.75rem;
}

dialog.medium { width: min(36rem, 100vw - 1rem); max-width: none }
dialog.roomy { width: min(56rem, 100vw - 1rem); max-width: none }

@media (max-width: 900px) {
  .with-aside { grid-template-columns: minmax(0, 1fr); gap: 1.25rem }
  h1 { font-size: 1.7rem }
}

/* On a tablet, the links are still in the top bar, and leave no room for the name. */
@media (min-width: 600px) and (max-width: 1050px) {
  .brand-name, .shell > header .wide-only { display: none }
}

@media print {
  body, .shell { background: none }
  .with-aside { display: block }
  .screen-only { display: none !important }
}
