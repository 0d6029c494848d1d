.envelope { display: grid; gap: 1rem; padding: 1.5rem; border-radius: calc(var(--radius) * 1.5); background: #55203f; color: #fdf3e4 }
.envelope > p { margin: 0 }
.verdict { display: grid; font: 1.375rem / 1.2 var(--font-heading) }
.verdict strong { color: #f7d98a; font-size: 3.25rem; font-weight: 600 }
.envelope dl { display: grid; grid-template-columns: 1fr; gap: .25rem; margin: 0; padding-block: 1rem; border-block: 1px dashed #fdf3e455 }
.envelope dl > div { display: flex; justify-content: space-between; gap: 1rem }
.envelope :is(dt, dd) { margin: 0; color: inherit; font-size: 1rem; font-variant-numeric: tabular-nums }
.notes { display: grid; gap: .25rem }
.note { margin: 0; font-size: .875rem }

@media print { .envelope { border: 1px solid; background: none; color: inherit } .verdict strong { color: inherit } }
