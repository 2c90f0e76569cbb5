@import "stet/look";

@palette { color: #0f766e; gray: warm }

body { background: var(--sidebar) }

main {
  display: grid;
  grid-template-columns: minmax(0, 1fr);
  gap: 1rem;
  max-width: 88rem;
  margin-inline: auto;
  padding: 1rem clamp(0.75rem, 2vw, 1.5rem) 3rem;
}

.masthead { display: flex; flex-wrap: wrap; gap: 0.5rem; align-items: center; justify-content: space-between }
hgroup { display: flex; flex-flow: row wrap; gap: 0 0.75rem; align-items: baseline }
hgroup > * { margin: 0 }
hgroup p { color: var(--muted-foreground) }
h1 { font-size: 1.4rem }
h2 { font-size: 1.05rem }

.panel {
  padding: 1rem 1.25rem;
  border: 1px solid var(--border);
  border-radius: 0.75rem;
  background: var(--card);
}

.outlook { display: grid; grid-template-columns: 21rem minmax(0, 1fr); gap: 1.25rem 2.5rem }

@media (width < 56rem) {
  .outlook { grid-template-columns: minmax(0, 1fr) }
  .panel { padding: 0.9rem }
}

.panel > header { display: flex; gap: 1rem; align-items: center; justify-content: space-between; margin-bottom: 0.6rem }
