footer {
  position: sticky;
  bottom: 0.5rem;
  z-index: 5;
  display: flex;
  flex-wrap: wrap;
  gap: 0.1rem 1rem;
  align-items: baseline;
  padding: 0.6rem 0.9rem;
  border-radius: 0.5rem;
  background: var(--selected);
}

strong { color: var(--primary-text); font-variant-numeric: tabular-nums }
p { margin: 0 }
.advice { flex: 1 1 18rem }

@media print {
  footer { display: none }
}
