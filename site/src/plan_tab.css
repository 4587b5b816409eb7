.plan, .plan > ul { display: grid; gap: .5rem; margin: 0; padding: 0; list-style: none }
.plan > ul:empty { display: none }

/* A row that can't be moved lines up with those that have a handle. */
.fixed {
  padding: .25rem .75rem .25rem 2.5rem;
  border: 1px solid var(--border);
  border-radius: var(--radius);
}
.plan > ul:only-child > .fixed { padding-left: .75rem; background: var(--card) }

.plan-row {
  display: flex;
  flex: 1;
  flex-wrap: wrap;
  align-items: center;
  gap: .1rem .75rem;
  padding-block: .25rem;
}
p { max-width: none; margin: 0 }
.minutes { width: 7rem; font-variant-numeric: tabular-nums; text-align: end }
.minutes small { color: var(--muted-foreground) }
.row-buttons { display: flex; width: 4.25rem; margin-inline-start: .75rem }

@media (width < 48rem) {
  .step-name { flex-basis: calc(100% - 2.5rem) }
  .stats dd:first-of-type { font-size: 1.35rem }
  .minutes { width: auto }
  .row-buttons { width: auto; margin-inline-start: auto }
}
