@import "stet/look";

@palette { color: #0f766e; gray: warm }

:root {
  --covered: light-dark(#2a9d90, #2fa99b);
  --beyond: light-dark(#e8833a, #f09a56);
  --bare: light-dark(#57534e, #d6d3d1);
  --glide: 0s;
}

@media (prefers-reduced-motion: no-preference) {
  :root { --glide: 0.25s }
}

html, body { background: var(--sidebar) }
figure { margin: 0 }

main {
  display: grid;
  grid-template-columns: minmax(0, 1fr);
  gap: 1rem;
  max-width: 88rem;
  margin-inline: auto;
  padding: 1rem clamp(0.75rem, 2vw, 1.5rem) 3rem;
}

.masthead {
  display: flex;
  flex-wrap: wrap;
  gap: 0.5rem;
  align-items: center;
  justify-content: space-between;
}

.toolbar { display: flex; flex-wrap: wrap; gap: 0.15rem }
hgroup { display: flex; flex-flow: row wrap; gap: 0 0.75rem; align-items: baseline }
hgroup > * { margin: 0 }
hgroup p { color: var(--muted-foreground) }
h1 { font-size: 1.4rem }
h2 { font-size: 1.05rem }

.panel {
  padding: 1rem 1.25rem;
  border: 1px solid var(--border);
  border-radius: 0.75rem;
  background: var(--card);
}

.outlook, .causes {
  display: grid;
  grid-template-columns: 21rem minmax(0, 1fr);
  gap: 1.25rem 2.5rem;
}

.outlook { min-height: 20rem }

/* The delay keeps a quick update from flickering. */
.outlook[aria-busy="true"] > * { opacity: 0.45; transition: opacity 0.2s 0.15s }

@media (width < 56rem) {
  .outlook, .causes { grid-template-columns: minmax(0, 1fr) }
  .panel { padding: 0.9rem }
}

.panel > header {
  display: flex;
  flex-wrap: wrap;
  gap: 0.5rem 1rem;
  align-items: center;
  justify-content: space-between;
  margin-bottom: 0.6rem;
}

/* The New menu's kept registers. A long name gives way to its number of risks. */
.kept { max-width: min(22rem, 80vw) }
.kept > small { display: block; padding: 0.25rem 0.5rem }
.kept span { white-space: nowrap }
.kept span:first-child { flex: 1; overflow: hidden; text-overflow: ellipsis }

/* Both grids. */
.data-table { --row-background: var(--card) }
.sheet :is(th, td) { padding-inline: 0.5rem }

.sheet td + td {
  border-inline-start: 1px solid color-mix(in oklab, var(--border) 55%, transparent);
}

.sheet .badge { margin-inline: 0 }
.causes .sheet:has([aria-invalid="true"]) + .grid-news { color: var(--destructive) }
.alert { margin-block: 0.5rem }

@media screen {
  .sheet { max-height: 70vh }

  /* views/scrolling.stet sets --held-length and --bar-height. */
  html { min-height: var(--held-length) }

  /* The advice sticks to the bottom of the window, and mustn't cover the current cell. It never
     reaches the causes. */
  html:not(:has(.causes:focus-within)) { scroll-padding-bottom: calc(var(--bar-height) + 0.5rem) }
}

/* The risks' many columns have to fit a laptop. */
.risks .sheet :is(th, td) { padding-inline: 0.375rem }

/* The register has three parts: the risk, its precaution, and what that achieves. */
.risks .sheet tr > :is(:nth-child(5), :nth-child(9)) { border-inline-start: 1px solid var(--input) }
.risks .sheet tr:has([role="switch"]:checked) > td:nth-child(n + 5):not([aria-selected="true"]) {
  background: color-mix(in oklab, var(--chart-1) 8%, var(--card));
}

/* The advice bar already shows what's wrong with an edit. */
.risks .sheet:has([aria-invalid="true"]) + .grid-news { visibility: hidden }

/* The two names get a share of any spare room. */
@media (width >= 83rem) {
  .risks th:is(:nth-child(1), :nth-child(5)) { width: auto }
}

@media (width < 30rem) {
  .toolbar button:not(.icon) { padding-inline: 0.45rem }
  .masthead .toolbar button:not(.icon) svg { display: none }
  .sheet th:first-child { width: 8rem }
  .sheet { scroll-padding-inline-start: 8.625rem }
}

@page { size: landscape }

@media print {
  main { zoom: 0.72 }
  .toolbar, .sheet td button { display: none }
  .panel { break-inside: avoid }
}
