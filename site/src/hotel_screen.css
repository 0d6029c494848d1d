.room-list { display: flex; flex-wrap: wrap; gap: .5rem; margin: 0; padding: 0; list-style: none }
.room-list li {
  display: flex; align-items: center; gap: .125rem; padding-inline-start: .75rem;
  border: 1px solid var(--border); border-radius: var(--radius); background: var(--card);
  font-weight: 600; font-variant-numeric: tabular-nums;
}
