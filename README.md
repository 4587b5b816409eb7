# Last Time to Turn Back

A checklist for two IT departments that are moving onto one system over a weekend. They list the steps, each with an owner, minutes to do and minutes to undo, and record each start and finish. A Finish that was pressed by mistake can be taken back for 10 minutes. A step waits for every step above it, or just for chosen ones, so the departments can work side by side. The board keeps showing the last moment at which a full retreat still fits, and the step that would cross it. That step waits for the lead's go-ahead. If the lead calls a retreat instead, the list becomes undo jobs. They can do that at any time until the changeover is declared complete, even after the turning point.

    ADMIN_EMAIL=you@example.com ADMIN_PASSWORD=… stet run --watch   # then open http://127.0.0.1:8081
    stet prove --thorough && stet test --thorough --scripts

Both need Node 22.15 or later. Sign in as the admin, and invite the leads and engineers under People, or let them join and give them roles there. An account shows nothing until it's put on a team. `stet run` prints the mail. A lead then sets up a changeover and adds its team. Leads can invite engineers. Only admins can rename or delete an invitation, or disable or enable an account, and they can demote or disable each other. NOTES.md has the rules.

Times are shown and typed in your own zone. When the clocks go back, a time that comes twice means the first. When they go forward, one that's skipped is moved on by the gap, so 2:30 AM is saved as 3:30 AM.

## What's proved
**What's saved.** The store checks these on every change, and it's proved that no mutation can break one (src/state.stet and src/rules.stet):
- After a retreat or a completion no forward step starts or finishes, and no finish is taken back. Neither a retreat nor a completion is taken back, and after either, no step is added, removed or moved.
- The order to stop a step goes to whoever owned it when the retreat was called, and no later change moves it. That the board then tells that person is only tested.
- A changeover is only declared complete when every step has finished. Once it's complete or all undone, only its team, its lead and its log can change.
- No step starts before all that it waits for has finished. After any change to a plan, each chosen step is above the one that chose it. That a copy keeps the choices is only tested.
- Steps and undo jobs are recorded at the server's time, and by their owner or the lead. Undo jobs are only recorded in a retreat, in order and one at a time.
- A started step is never removed or renamed, what it waits for never changes, and no step moves up past it. Its start time and its place in the order of starting never change.
- A finish time only changes by being taken back. That's only done by the step's owner or the lead, within 10 minutes of it by the server's clock, and while no step that waits for it has started. It changes no other step's record. An undo job's times never change.
- Without the lead's go-ahead, a step only starts if it and every running step can end as planned and still leave time for a full retreat. That holds however Starts coincide. It's judged only at the Start, so an overrun, a corrected estimate or a finish that's taken back can still lose the way back with no go-ahead.
- Only the lead gives a go-ahead. Until a retreat or a completion, any change to the steps, the start, the reopening or the lead ends it, and so does starting a step that fits without it. That other changes leave it standing is only tested.
- No step starts before the start time, which is fixed once one has. A reopening is only moved to a time that's ahead.
- Only the lead decides or changes the times, and only the lead or an admin changes the team. Only the team changes the plan, and only the lead once work has begun.
- Every change to a changeover adds a line to its log, with its real author and time, and no line is altered. Only the team posts notes. What a line says is only tested.
- A new changeover, a note or a change to a plan is only saved if it leaves the memory that's kept for work under way (see "When room runs short"), even when many arrive at once. The one exception is a change to nothing but steps' minutes, once work has begun. That the memory and the sizes are measured rightly, and that enough is kept, is only tested.

**The forecast** (share/):
- No plan can leave a step waiting for ever: until all have finished, one is running or ready.
- The undo jobs are exactly the started steps, in reverse of the order in which they started, and the turning point is the reopening less their undo minutes.
- A running step or undo job ends when its minutes are up, or now if it has overrun. A waiting step starts when the last that it waits for ends, and not before now or the start time. Undo jobs follow one another with no gaps, and not before now. The totals for the whole plan are only tested.
- A finished step or undo job keeps its recorded times in the forecast. That's proved for an undo job, and only tested for a step.
- The steps to stop in a retreat are just those that were running, and whose undo jobs haven't started.
- A retreat is forecast to end by the reopening if it begins by the turning point, and not otherwise.\* Once it's under way, its end allows in full for the jobs that haven't begun, and it's over just when the last has finished.
- The crossing step is the first that leaves too little time for a full retreat, once it and all before it have ended. Started steps come first, in the order in which they started, and then the rest by forecast start, with ties in list order. No step is left out or counted twice. If the clock has been set back, an earlier step's finish that's now ahead of it is ignored.
- The time for "If you carry on" is the last at which everything that will have started can still be undone, whether or not a step crosses. It's never after the turning point as things stand.

**What's accepted** (src/progress.stet, src/decisions.stet and src/plan.stet):
- Until a retreat or a completion, the lead can always call a retreat, whatever the clock or the work says, as long as they still have the lead role.
- From the first Start until the changeover is over, the lead's save of new minutes for a step, with nothing else changed, is accepted from an up-to-date screen, even if the site is nearly full. The step then has those minutes. That assumes a plan in which each chosen step is above the one that chose it.
- With no go-ahead, a ready step can start from the changeover's start time up to its "Start it by" time, and no later.\* It has no such time if a running step ends too late.
- Until a retreat or a completion, a step's latest finish can be taken back within 10 minutes of it, unless a step that waits for it has started. The step is then running again, and the plan, the go-ahead, the order of starting and the turning point are as they were.
- The lead is asked whenever a Start is held for the go-ahead. The question is about the first ready step in the list that needs one, or else the step that's forecast to start next, if that will. Their go-ahead for that step is accepted from an up-to-date screen. It's refused for any other step, or if the steps, the times or the lead have changed since they read the question.

For Start and "Not finished yet", it's only tested that the step's owner and the lead are let through, and that a press is judged by what their screen showed.

**Who sees what** (src/access.stet, src/privacy.stet and src/changeovers.stet):
- A changeover is opened for its team and the admins, and isn't opened or listed for anyone else. That it's listed for them is only tested. Anyone else who asks for its board or its log gets just what they would if it didn't exist.
- A board or a log gives away nothing about the details, team or steps of a changeover that its reader may not see. "Use again" is outside this, since a lead who copies a plan can show the copy to anyone. That a hidden changeover's log, the list's order and a mutation's refusal give nothing away is only tested. Nothing checks how long a reply takes, and one about a large changeover does take a few milliseconds longer.
- One read of a log gives at most 2,000 lines, however long it has grown. That they're the right lines is only tested.

**Accounts** (src/people.stet and src/state.stet): only an admin can disable or enable one, delete an invitation, or change the name on someone else's account. That admins can do those things, and that leads can invite, is only tested.

**Older data** (src/old_rows.stet): a changeover that was saved while steps ran one at a time keeps its steps, and when each started and finished. That it keeps the rest, such as a retreat and its undo jobs, is only tested, and so is opening data from later releases.

Those marked \* cover the years 1970 to 10,000. The proofs trust Stet's store and sign-in, and don't cover a failed disk, or whether an earlier release kept these rules. Nor do they cover the store's refusing a change for lack of memory. They also stop short of the page. It's only tested that the page is sent the saved plan, gives the proved functions the right values, and shows their answers.

## What's checked as it runs
The lead and the owners are on the team. No two steps of a plan have one id, and each record of work is the only one for a step that's in the plan. A change that would break any of these isn't saved, and the proofs rest on that.

## What's only tested
All that the page shows, the rest about accounts and their roles, and the rest of NOTES.md. The tests include old screens, races, lost replies, strangers, crashes, and a device whose clock is wrong or jumps.
- share/forecast.tests compares the forecast with a model that plays each minute, through overlaps, overruns, early finishes, finishes that are taken back, idle time, corrected estimates, half-done retreats and a clock that's set back.
- src/routes.tests compares the server with a model, on generated calls about the plan, the work and the lead's decisions. It fails if a fair call is refused, as well as if an unfair one is accepted.
- test/nearly_full.py fills the built server with copies, plans and notes, many at a time, and then runs another team's changeover to its end.
- test/correcting_minutes.py has the lead correct minutes on a full server, before a retreat and during one.
- test/earlier_releases.py opens data that each of the last three releases saved, and carries on with it.
- slow/most_choices.py runs the largest plan, in which each step has chosen all above it, on a full server. The gate doesn't run it.
- src/clock.tests plays a weekend from Friday to Monday, and reads the board on those when the clocks go forward and back.

## Reading the code
Start with share/checklist.stet and share/forecast.stet, which both sides use. src/ is the server, and src/access.stet says who may do what. The page starts at site/src/app.stet.

The page uses Stet's look, data table, sortable list, tabs, dialogs, menus, combobox, multi-select and tooltips. It leaves out the data table for the plan, whose rows are dragged, and for the timeline, which is a drawing in a fixed order. It leaves out toasts, since news of a retreat mustn't fade, and relative times, since its countdowns go by the server's clock. The sortable list can't lock a row, so a started step that's below a waiting one keeps its handle, and moving it is refused.

## When room runs short
The site keeps memory free for work that's under way: half of STET_MEMORY, or a quarter plus seven times its largest plan, whichever is more. The plan counts because recording a step copies it. With 128 MB that's 64 MB, or about 100 MB if it holds 300 steps with every text at its limit. A new changeover, copy, note or change to a plan that would eat into that is refused, with a message that the site is nearly full. Everything else carries on, and once work has begun, that includes the lead's save of a step's minutes alone. A step that's done and undone adds a few KB, so the room lasts for thousands of them.

This doesn't cover:
- a full or failed disk, which can refuse even a retreat;
- the kept room being used up by what's still accepted, such as a flood of new accounts, team changes, moved times, corrected minutes, or finishes that are taken back;
- a server that already holds more than this allows, as when STET_MEMORY has been lowered;
- a rush of requests, such as many screens reading a plan of several MB at once. A change may then be refused until it's tried again.

## Putting it online
For a hosting service, run `stet release --verify --target x86_64-linux-gnu` and then `stet deploy docker`, which adds a Dockerfile and out/backup. Ship everything in out/, and give it these settings. `stet doc DEPLOY BACKUPS` has the rest.
- HOST=0.0.0.0 serves other machines, and PORT is 8080 by default. HOSTS lists the names that people call it by, separated by commas, such as notes.example.com or a router's nas.lan or nas.fritz.box. The server refuses any other, apart from an address or a local name such as localhost.
- STET_BEHIND_PROXY=https says that a proxy in front of it handles TLS. With no proxy, as on a local network, set it to `none`. Passwords and cookies then travel unencrypted.
- DATA is the folder that it saves in, which has to be on a disk that lasts. After the first start, set DATA_THERE=1, so that it won't start empty if that disk is missing. Back it up with `out/backup --from FOLDER --to NEW_FOLDER`, and never with cp.
- STET_MEMORY is the memory that it may use, such as 2G, and otherwise it's the machine's. Nothing is ever deleted, so raise it when the site says that it's nearly full. A plan of 300 steps with every text at its limit takes 10 MB, and needs a server with 128 MB or more. If each step also chooses all those above it, that's 13 MB and 192 MB.
- ADMIN_EMAIL and ADMIN_PASSWORD add an admin. Use an address that's yours, since its mail can reset the password. If no admin can sign in, a new address adds another.
- Back up before you upgrade from a release in which a finish couldn't be taken back, or in which giving a step away moved the order to stop it. Its data opens as it was, but that release can't be started on it again.
- Before you upgrade from a release whose go-ahead outlasted changes to the plan, have any that stands withdrawn. The new one can't tell which plan it was given for.
- SMTP is the mail relay's HOST:PORT, and SMTP_LOGIN is user:password@HOST if it needs a login. MAIL_FROM is the sender's address, and SITE_URL is where a mail's links lead.
