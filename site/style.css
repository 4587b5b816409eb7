@import "stet/look";

@palette { color: #2456c8; gray: cool }

:root {
  --finished: light-dark(#15803d, #4ac47c);
  --retreat: light-dark(#6d3fc4, #b294f5);
  --late: light-dark(#c62831, #ff8585);
}

/* Each department has a color, which marks its people wherever they're named. */
.department-first { --department: light-dark(#0891b2, #4fd0ea) }
.department-second { --department: light-dark(#db6b0b, #ffab5e) }
.departments {
  display: grid;
  grid-template-columns: repeat(auto-fit, minmax(min(18rem, 100%), 1fr));
  gap: 1rem;
}
.departments > section { border-top: 4px solid var(--department) }
.owner::before {
  content: "";
  display: inline-block;
  width: .5rem;
  height: .5rem;
  margin-inline-end: .35rem;
  border-radius: 50%;
  background: var(--department);
}

/* A step, wherever it's listed. */
.step-number {
  display: grid;
  flex: none;
  place-items: center;
  width: 1.75rem;
  height: 1.75rem;
  border-radius: 50%;
  background: var(--muted);
  color: var(--muted-foreground);
  font-size: .8rem;
  font-weight: 600;
}
.step-number.running { background: var(--work); color: var(--background) }
.step-number.finished { background: var(--finished); color: var(--background) }
.step-name { display: grid; flex: 1; min-width: 0; overflow-wrap: anywhere }
.step-name > :is(p, span) { display: flex; flex-wrap: wrap; align-items: center; gap: 0 .6rem }
.step-name b { font-weight: 600 }
.step-name small { color: var(--muted-foreground) }
.instructions { margin: 0; white-space: pre-wrap; overflow-wrap: anywhere }

/* The board. */
.latest-note {
  display: flex;
  align-items: center;
  gap: .6rem;
  padding: .6rem 1.25rem;
  border-radius: var(--radius);
  background: var(--muted);
  color: inherit;
  text-decoration: none;
  overflow-wrap: anywhere;
}
.cards { display: flex; flex-wrap: wrap; gap: 1rem }
.cards:has(article + article) { align-items: start }
.eyebrow {
  color: var(--muted-foreground);
  font-size: .78rem;
  font-weight: 650;
  letter-spacing: .08em;
  text-transform: uppercase;
}

/* The frame around a changeover's tabs. */
main.changeover { gap: .75rem; padding-top: 1.5rem }
main.changeover > .alert { max-width: none }
h1 > .phase { margin-inline-start: .75rem; letter-spacing: 0; vertical-align: middle }
.me { display: flex; align-items: center; gap: .5rem; color: inherit; text-decoration: none }
td.log-text { white-space: normal; overflow-wrap: anywhere }

/* Forms. */
.step-fields { display: flex; flex-wrap: wrap; gap: 1rem }
.step-fields > * { flex: 1 1 7.5rem }
.step-fields > :nth-child(1) { flex: 9 1 26rem }
.step-fields > :nth-child(2) { flex: 2 1 14rem }
:is(.pair, .step-fields) :is(input, select) { width: 100% }
.waits-for { display: flex; flex-wrap: wrap; align-items: end; gap: 1rem }
.waits-for > :not(label) { flex: 1 1 16rem; min-width: 0; margin: 0 }
.pair { display: grid; grid-template-columns: repeat(auto-fit, minmax(13rem, 1fr)); gap: 1rem }
dialog.roomy { width: 40rem }

/* Signing in. */
.sign-in { width: 100%; max-width: 24rem; margin-inline: auto }
.signed-out { visibility: hidden }
.sign-in-again { width: 26rem; border: 0; background: none; box-shadow: none }
.sign-in-again[open] { display: grid; gap: 1rem }
.sign-in-again > .row { order: -1 }
.sign-in-again::backdrop { background: var(--background) }
fieldset[name=code] { display: contents }
