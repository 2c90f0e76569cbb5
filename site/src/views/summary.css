.summary { display: grid; gap: 0.9rem; align-content: space-between }
.summary:not(:has(dl)) { align-content: center }
h2 { font: 500 0.95rem var(--font-sans); margin: 0 }
p, dl, dd { margin: 0 }

.reserve {
  font: 650 min(3.75rem, 16vw) / 1.1 var(--font-sans);
  font-variant-numeric: tabular-nums;
  letter-spacing: -0.03em;
  color: var(--primary-text);
}

/* This keeps its line when it has nothing to say, so that a toggle doesn't move the grid. */
.rounded { min-height: 1lh }

.confidence { display: grid; gap: 0.4rem }
.confidence > input { width: 100% }
.choices { display: flex; flex-wrap: wrap; gap: 0.5rem }
.segmented { flex: 1 }
.segmented button { flex: 1; padding-inline: 0.15rem }
.input { width: 4.75rem; padding-inline-end: 0.5rem }
.input input { min-width: 0; padding-inline: 0.2rem; text-align: end }
.rounding { display: flex; gap: 0.5rem; align-items: center }
.rounding select { width: auto }

dl { display: grid; grid-template-columns: 1fr minmax(max-content, 1fr); gap: 0.6rem 1rem }
dt { color: var(--muted-foreground); font-size: 0.8rem }
dd { font-size: 1.15rem; font-weight: 600; font-variant-numeric: tabular-nums }
