.days { display: grid; grid-template-columns: repeat(7, 1fr); gap: .25rem }
.days button { display: grid; justify-items: center; gap: 0; padding: .375rem 0; border: 1px solid var(--border); border-radius: var(--radius); background: var(--card); line-height: 1.25 }
.days button b { font-size: 1.25rem }
.days button.today { border-color: var(--primary) }
.days button[aria-pressed=true] { border-color: var(--primary); background: var(--primary); color: var(--primary-foreground) }
.days small { color: inherit }
.count { display: flex; align-items: center; gap: .125rem; min-height: 1.125rem }

.found-a-tip { width: 100%; min-height: 2.75rem; margin-block-end: 1rem; background: var(--brass-tint); color: var(--brass) }
.columns { margin-block-start: 2rem }

.doors { display: grid; grid-template-columns: repeat(auto-fill, minmax(6.75rem, 1fr)); gap: .5rem }
.door { position: relative; display: grid; grid-template-columns: 100%; align-content: start; justify-items: start; gap: .125rem; min-height: 5.25rem; padding: .5rem .625rem; border: 1px solid color-mix(in oklab, var(--input) 55%, var(--card)); border-radius: var(--radius); background: var(--card); text-align: start }
.door b { max-width: calc(100% - 1.25rem); font-size: 1.25rem; line-height: 1.3; overflow-wrap: anywhere }
.door .tick { position: absolute; inset-block-start: .75rem; inset-inline-end: .5rem; color: var(--input) }
.door small { max-width: 100%; overflow: hidden; font-size: .8125rem; line-height: 1.3; text-overflow: ellipsis; white-space: nowrap }
.door.guest-nobody { border-style: dashed; background: none }
.door.guest-checking_out .guest { color: var(--primary-text); font-weight: 600 }
.door[aria-pressed=true] { border: 1px solid var(--primary); background: var(--primary); color: var(--primary-foreground) }
.door[aria-pressed=true] :is(small, .guest, .tick) { color: inherit }
.floor { display: grid; gap: .5rem }
.floor h3 { margin: 0; color: var(--muted-foreground); font-size: .875rem }
.door:disabled { opacity: .8 }
