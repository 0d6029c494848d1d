@import "stet/look";

/* The plum of a hotel's uniforms, on linen. Brass is kept for money. */
@palette { color: #7a2e5d; gray: warm }

:root {
  --radius: 10px;
  --font-size: 16px;
  --font-heading: "Iowan Old Style", "Palatino Linotype", Palatino, Georgia, serif;
  --tint: light-dark(#f3e3ec, #3d1d30);
  --brass: light-dark(#6b4a00, #f7d98a);
  --brass-tint: light-dark(#fbecc0, #43340f);
  --toasts-inset: auto 1rem 5rem auto;
}

.brand { font-family: var(--font-heading) }
.brand span { max-width: min(12rem, 38vw); overflow: hidden; text-overflow: ellipsis; white-space: nowrap }
small { color: var(--muted-foreground) }
small.warning { color: var(--brass) }
main > header > hgroup { flex: 1 1 12rem }
.columns { --column-width: 19rem; row-gap: 2rem }
.columns > section { padding-block-start: 0; border: 0 }
section.stack > * { margin-block: 0 }
section.stack > :is(h2, hgroup):not(:first-child) { margin-block-start: 1rem }

.me { display: flex; align-items: center; gap: .5rem; color: inherit; text-decoration: none }
.me span.wide-only { max-width: 8rem; overflow: hidden; text-overflow: ellipsis; white-space: nowrap }

/* A supervisor's six links don't fit a tablet's top bar with everything else. */
@media (40rem <= width < 76rem) {
  .shell > header:has(nav > :nth-child(3)) :is(.brand span, nav svg, .me .wide-only) { display: none }
}

.short-form { max-width: 28rem }
.inline-form { align-items: start }
.inline-form > div { flex: 1 1 8rem }
.inline-form > button { margin-block-start: 1.875rem }
.dialog-buttons { display: flex; justify-content: end; gap: .5rem }
#import, #undo { width: 50rem }

/* These tables wrap, so that no amount or button is cut off. */
:is(#balances, #removed-tips, #import, #undo) table { table-layout: auto; min-width: 0 !important }
:is(#balances, #removed-tips, #import, #undo) td { white-space: normal }
:is(#balances, #removed-tips, #import, #undo) thead :is(th, button, span) { height: auto; white-space: normal }

/* What a visitor sees. */
.porch { display: grid; grid-template-columns: 1fr 1fr; min-height: 100dvh }
.porch > aside { display: grid; align-content: center; gap: 1.5rem; padding: clamp(1.5rem, 6vw, 6rem); background: #55203f; color: #fdf3e4 }
.porch .brand { display: flex; align-items: center; gap: .625rem; color: #f7d98a; font-size: 1.375rem }
.porch .motto { font: clamp(1.375rem, 3vw, 2.5rem) / 1.25 var(--font-heading) }
.porch > main { place-self: center; width: 100%; max-width: 27rem; padding: 1.5rem }
@media (width < 48rem) {
  .porch { grid-template: auto 1fr / 1fr }
  .porch > aside { gap: .75rem }
  .porch > main { align-self: start }
}

.sign-in { width: 100%; max-width: 24rem; margin-inline: auto }
.signed-out { visibility: hidden }
.sign-in-again { width: 26rem; border: 0; background: none; box-shadow: none }
.sign-in-again[open] { display: grid; gap: 1rem }
.sign-in-again > .row { order: -1 }
.sign-in-again::backdrop { background: var(--background) }
