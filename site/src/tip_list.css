.tips { border: 1px solid var(--border); border-radius: var(--radius); background: var(--card) }
details { margin: 0; padding: 0; border: 0; border-radius: 0; background: none }
details + details { border-top: 1px solid var(--border) }

summary { display: flex; align-items: center; gap: .75rem; margin: 0; padding: .75rem 1rem; list-style: none; font-weight: normal }
summary::before, summary::after { display: none }
.what { display: grid; flex: 1; justify-items: start }
.outcome { display: grid; justify-items: end; font-variant-numeric: tabular-nums; white-space: nowrap }
.chevron { flex: none; color: var(--muted-foreground) }
details[open] .chevron { rotate: 180deg }

.working { display: grid; gap: .75rem; margin: 0; padding: 0 1rem 1rem }
.working > p { font-size: .875rem }
.stay-days, .shares { margin: 0; padding: 0; list-style: none }
.stay-days { display: flex; flex-wrap: wrap; gap: .25rem }
.stay-days li { display: grid; align-content: start; min-width: 4.5rem; margin: 0; padding: .375rem .5rem; border: 1px solid var(--border); border-radius: 6px; font-size: .875rem }
.stay-days .missed { border-style: dashed; color: var(--muted-foreground) }
.stay-days .own { border-color: var(--primary); background: var(--tint) }
.double { color: var(--primary-text) }

.shares { max-width: 26rem }
.shares li { display: grid; grid-template-columns: 1fr auto 5rem; align-items: baseline; gap: .75rem; margin: 0; padding-block: .25rem; font-variant-numeric: tabular-nums }
.shares li > :last-child { text-align: end }
.shares .own { font-weight: 600 }
