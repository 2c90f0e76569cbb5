.proposal {
  display: grid;
  grid-template-columns: repeat(3, minmax(0, 1fr));
  gap: 0.75rem 2.5rem;
  margin-top: 0.5rem;
}

h3 {
  margin: 0;
  padding-block: 0.4rem;
  border-bottom: 1px solid var(--input);
  font-size: 0.9rem;
}

ul { margin: 0; padding: 0; list-style: none }
li, p { margin: 0; padding-block: 0.3rem }

li {
  display: flex;
  gap: 1rem;
  justify-content: space-between;
  border-bottom: 1px solid var(--border);
  overflow-wrap: anywhere;
}

.number { white-space: nowrap }
.figures { display: grid; grid-template-columns: minmax(0, 1fr); gap: 0.75rem; align-content: start }
.figures button { justify-self: end }
.figures :global(:is(th, td)) { height: auto; padding: 0.3rem 0.4rem; white-space: normal }
.figures :global(tbody tr:nth-child(3)) { font-weight: 600 }

@media (width < 70rem) {
  .proposal { grid-template-columns: repeat(2, minmax(0, 1fr)) }
  .figures { grid-column: 1 / -1 }
}

@media (width < 40rem) {
  .proposal { grid-template-columns: minmax(0, 1fr) }
}

@media print {
  button { display: none }
}
