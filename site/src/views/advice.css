footer {
  position: sticky;
  bottom: 0.5rem;
  z-index: 5;
  display: flex;
  flex-wrap: wrap;
  gap: 0.25rem 0.75rem;
  align-items: center;
  min-height: 2.75rem;
  padding: 0.45rem 0.9rem;
  border-radius: 0.5rem;
  background: var(--selected);
  box-shadow: 0 0.25rem 0 0.25rem var(--card);
}

strong { color: var(--primary-text); font-variant-numeric: tabular-nums }
p { margin: 0 }
.advice { flex: 1 1 18rem; overflow-wrap: anywhere }

@media (width < 40rem) {
  strong { flex: 1 }
  .advice { order: 1; flex-basis: 100% }
}

@media print {
  footer { display: none }
}
