.totals { display: flex; flex-wrap: wrap; gap: 0.5rem 1rem; align-items: center }
.list-of-totals { flex: 1 1 100%; max-height: 13rem }
.totals :global(td) { height: auto; padding-block: 0.2rem }
input { width: 7.5rem }
.pages { flex: 1 }
