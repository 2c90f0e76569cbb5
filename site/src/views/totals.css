.totals { display: flex; flex-wrap: wrap; gap: 0.5rem 1rem; align-items: center }
.list-of-totals { flex: 1 1 100%; max-height: 13rem }
.totals :global(td) { height: auto; padding-block: 0.2rem }
input { width: 7.5rem }
.pages { flex: 1 }

/* On a phone the page buttons get a line to themselves, and close up to stay on it. */
@media (width < 40rem) {
  .pages { flex-basis: 100%; min-width: 0 }

  .pages :global(nav) {
    flex: 1 1 100%;
    flex-wrap: nowrap;
    gap: 0;
    justify-content: safe center;
    min-width: 0;
  }

  .pages :global(nav > *) {
    flex: 0 1 2.25rem;
    min-width: max-content;
    padding-inline: 0.1rem;
    font-size: 0.8rem;
  }
}
