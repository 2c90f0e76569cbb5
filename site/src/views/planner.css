.planner > header { margin-bottom: 0 }
.controls { display: flex; flex-wrap: wrap; gap: 0.5rem; align-items: center }
.input { width: 6.5rem; padding-inline-end: 0.5rem }
.input input { min-width: 0; padding-inline: 0.2rem; text-align: end }
.alert { margin-block: 0.75rem 0 }
