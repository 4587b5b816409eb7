.timeline { --work: var(--primary-text); padding: 0; overflow: hidden }
.timeline.undoing { --work: var(--retreat) }
ol { margin: 0; padding: 0; list-style: none }
header, li {
  display: grid;
  grid-template-columns: minmax(0, 5fr) minmax(0, 6fr);
  column-gap: 1.5rem;
  margin: 0;
  padding-inline: 1.25rem;
}
li { border-top: 1px solid var(--border) }
li.crossing { background: color-mix(in srgb, #f59e0b 11%, transparent) }

details { padding: 0; border: 0 }
details[open] { padding-bottom: .75rem }
details > :global(.instructions) { margin: .4rem 0 0 2.5rem }
summary {
  display: flex;
  align-items: center;
  gap: .75rem;
  margin: 0;
  padding-block: .55rem;
  font-weight: normal;
  list-style: none;
}
summary::before, summary::after { content: none }
summary:hover b { text-decoration: underline }

header .row { --gap: .3rem 1rem; padding-block: .9rem }
.key {
  display: inline-flex;
  align-items: center;
  gap: .4rem;
  color: var(--muted-foreground);
  font-size: .8rem;
}
.key i { position: static; width: 1.4rem }
.key .line { width: 0; height: 1rem; margin-inline: .2rem }

.axis, .track { position: relative; min-height: 3.4rem }
.axis { min-height: 5.4rem }
.axis span {
  position: absolute;
  bottom: 0;
  padding-inline: .4rem;
  border-left: 2px solid;
  font-size: .75rem;
  font-weight: 600;
  white-space: nowrap;
}
.axis .flipped { translate: calc(2px - 100%); border-right: 2px solid; border-left: 0 }
.axis span { padding-bottom: 2.2rem }
.axis .now { height: 3.5rem }
.axis .reopening { height: 4.7rem }
.tick {
  position: absolute;
  bottom: 0;
  display: grid;
  padding-left: .25rem;
  border-left: 1px solid var(--muted-foreground);
  background: var(--card);
  color: var(--muted-foreground);
  font-size: .7rem;
  line-height: 1.3;
  white-space: nowrap;
}
.tick small { font-size: inherit }
.now { color: var(--foreground) }
.reopening { color: var(--late) }

i { position: absolute; top: 1.25rem; height: 1rem; print-color-adjust: exact }
.line { top: -1px; height: calc(100% + 1px); border-left: 2px solid; pointer-events: none }
.turning-point-line, .carrying-on-line { z-index: 1; color: var(--retreat) }
.carrying-on-line { border-left-style: dashed }
.bar { min-width: 3px; border-radius: 3px; background: var(--work) }
.bar.finished { background: var(--finished) }
.bar.running { outline: 3px solid color-mix(in srgb, var(--work) 30%, transparent) }
.tail {
  --stripe: color-mix(in srgb, var(--retreat) 50%, transparent);
  border-radius: 0 3px 3px 0;
  background: repeating-linear-gradient(135deg, var(--stripe) 0 2px, transparent 2px 5px);
}
.tail.too-long { --stripe: color-mix(in srgb, var(--late) 70%, transparent) }

@media (width < 48rem) {
  header, li { grid-template-columns: minmax(0, 1fr); padding-inline: .9rem }
  .axis { min-height: 4.7rem }
  .track { min-height: 1rem; margin-bottom: .7rem; border-radius: 3px; background: var(--muted) }
  .track i { top: 0; height: 1rem }
}
