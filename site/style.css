@import "stet/look";

@palette { color: #2456c8; gray: cool }

:root {
  --finished: light-dark(#15803d, #4ac47c);
  --retreat: light-dark(#6d3fc4, #b294f5);
  --late: light-dark(#c62831, #ff8585);
}

/* Each department has a color, which marks its people wherever they're named. */
.department-first { --department: light-dark(#0891b2, #4fd0ea) }
.department-second { --department: light-dark(#db6b0b, #ffab5e) }
.departments { display: grid; grid-template-columns: repeat(auto-fit, minmax(min(18rem, 100%), 1fr)); gap: 1rem }
.departments > section { border-top: 4px solid var(--department) }
.owner::before { content: ""; display: inline-block; width: .5rem; height: .5rem; margin-inline-end: .35rem; border-radius: 50%; background: var(--department) }

.step-number { display: grid; flex: none; place-items: center; width: 1.75rem; height: 1.75rem; border-radius: 50%; background: var(--muted); color: var(--muted-foreground); font-size: .8rem; font-weight: 600 }
.step-number.running { background: var(--work); color: var(--background) }
.step-number.finished { background: var(--finished); color: var(--background) }
.step-name { display: grid; flex: 1; min-width: 0; overflow-wrap: anywhere }
.step-name > :is(p, span) { display: flex; flex-wrap: wrap; align-items: center; gap: 0 .6rem }
.step-name b { font-weight: 600 }
.step-name small { color: var(--muted-foreground) }
.instructions { white-space: pre-wrap; overflow-wrap: anywhere }

main.changeover { gap: 1rem }
.me { display: flex; align-items: center; gap: .5rem; color: inherit; text-decoration: none }
.pair { display: grid; grid-template-columns: repeat(auto-fit, minmax(13rem, 1fr)); gap: 1rem }
dialog.roomy { width: 40rem }

.sign-in { width: 100%; max-width: 24rem; margin-inline: auto }
.signed-out { visibility: hidden }
.sign-in-again { width: 26rem; border: 0; background: none; box-shadow: none }
.sign-in-again[open] { display: grid; gap: 1rem }
.sign-in-again > .row { order: -1 }
.sign-in-again::backdrop { background: var(--background) }
fieldset[name=code] { display: contents }
