.closing-bar { display: flex; flex-wrap: wrap; align-items: center; gap: .75rem 1rem; min-height: 3.75rem; padding: .75rem 1rem; border-radius: var(--radius); background: var(--muted) }
.closing-bar p { flex: 1 1 16rem; max-width: none; margin: 0 }
.calls-for-action { background: var(--brass-tint) }
