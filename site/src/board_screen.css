.board { overflow: auto; max-height: calc(100dvh - var(--look-bars) - 13rem); min-height: 8rem; border: 1px solid var(--border); border-radius: var(--radius); background: var(--card) }
.line { display: grid; grid-template-columns: 4.5rem repeat(7, minmax(0, 6fr) minmax(0, 1fr)); min-width: 66rem; min-height: 3rem }
.line + .line { border-top: 1px solid var(--border) }
.line > * { grid-row: 1 }

.room { position: sticky; inset-inline-start: 0; z-index: 2; grid-column: 1; align-content: center; padding-inline: .75rem .25rem; background: var(--card); overflow-wrap: anywhere }
.day { grid-column-end: span 2; border-inline-start: 1px solid var(--border); border-radius: 0; opacity: 1 }
.day.today { background: color-mix(in oklab, var(--brass-tint) 35%, var(--card)) }
button.day:enabled:hover::after { content: "+"; float: inline-end; padding-inline: .5rem; color: var(--primary-text); font-size: 1.25rem }

.headings { position: sticky; top: 0; z-index: 3; min-height: 2.5rem; background: var(--card); color: var(--muted-foreground); font-size: .875rem; box-shadow: 0 1px var(--border) }
.headings .day { align-content: center; padding-inline: .625rem }
.headings b { color: var(--foreground) }

.stay { width: auto; margin: .375rem 2px; border: 1px solid color-mix(in oklab, var(--primary) 40%, var(--card)); border-radius: 1.25rem; background: var(--tint) }
.stay.settled { border-color: var(--input); background: var(--muted) }
.stay:hover { border-color: var(--primary) }
.stay.began-earlier { margin-inline-start: 0; border-inline-start: 0; border-start-start-radius: 0; border-end-start-radius: 0 }
.stay.goes-on { margin-inline-end: 0; border-inline-end: 0; border-start-end-radius: 0; border-end-end-radius: 0 }

/* Clicks go through this to the bar or the day that's under it. */
.recorded { position: relative; display: flex; align-items: center; gap: .25rem; padding-inline: .375rem .5rem; font-size: .8125rem; pointer-events: none }
.cleaners { overflow: hidden; line-height: 1.1; text-overflow: ellipsis }
.tip { padding: .0625rem .3125rem; border: 1px solid color-mix(in oklab, var(--brass) 45%, var(--brass-tint)); border-radius: 1rem; background: var(--brass-tint); color: var(--brass); font-size: .75rem }
.outside { color: var(--muted-foreground); font-style: italic }
.outside .tip { border: 1px dashed var(--brass); background: none }
.legend { max-width: none; margin-block-start: .75rem; font-size: .875rem }

@media print { .board { max-height: none } .line { min-width: 0 } }
