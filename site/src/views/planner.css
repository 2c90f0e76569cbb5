.planner > header { margin-bottom: 0 }
.controls { display: flex; flex-wrap: wrap; gap: 0.5rem; align-items: center }
.input { width: 6.5rem; padding-inline-end: 0.5rem }
.input input { min-width: 0; padding-inline: 0.2rem; text-align: end }
.alert { margin-block: 0.75rem 0 }
.alert, .answer { overflow-wrap: anywhere }
.answer { margin-block: 0.75rem 0; font-weight: 600 }
.searching { display: flex; flex-wrap: wrap; gap: 0.25rem 0.75rem; align-items: center }
.searching progress { width: min(20rem, 65%) }
.searching span { font-variant-numeric: tabular-nums }

@media print {
  button { display: none }
}
