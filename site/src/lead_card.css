.lead {
  display: flex;
  flex: 1 1 16rem;
  flex-direction: column;
  gap: .6rem;
  min-width: 0;
  overflow-wrap: anywhere;
}
.lead > :is(h2, p, button) { margin: 0 }
.lead > button:first-of-type { margin-top: auto }
.lead:only-child > button { width: min(100%, 22rem) }
.retreat { background: color-mix(in srgb, var(--late) 11%, var(--card)); color: var(--late) }
.needs-decision { border-color: #f59e0b; background: color-mix(in srgb, #f59e0b 11%, var(--card)) }
