# Last Time to Turn Back

This is a checklist for two IT departments that are moving onto one system over a weekend. It keeps working out how late they can carry on, and still undo everything before the business reopens.

The team lists the steps, each with an owner, minutes to do and minutes to undo. A step waits for every step above it, or just for chosen ones, so the departments can work side by side. Engineers record each start and finish, and can take back a mistaken Finish for 10 minutes. One person, the lead, makes the decisions.

- **The turning point** is the last time to turn back. It's the reopening time, less the undo minutes of every step that has started. The board shows it, and names the step that would cross it.
- **The go-ahead** is the lead's permission to pass the turning point. A step can't start without it if there would then be no time to undo everything.
- **A retreat** is the lead's decision to turn back. No forward step can start after it, and the started steps become undo jobs, latest first. The lead can call one until they declare the changeover complete, even after the turning point.

**A lead whose retreat can't be saved must reach the team another way,** such as by phone. That can happen if the server's disk or memory is full. The team's boards show nothing wrong, so they'll carry on until they're told.

## Try it
You need Stet, and Node 22.15 or later. Start the server from this folder:

    ADMIN_EMAIL=you@example.com ADMIN_PASSWORD=try-a-changeover stet run --watch

Open http://127.0.0.1:8081, and sign in with that address and password. An admin has the lead role too, so you can do all of this by yourself.

1. Press **New changeover**. Name it "Mail merger", with the departments North and South. Set "Work starts" to 12:00 AM today, and "Business reopens" to 6:00 AM next Monday. Press **Create**.
2. On the **Plan** tab, add these two steps, with Admin as the owner of each.

   | What has to be done | Minutes to do | Minutes to undo |
   |-|-|-|
   | Freeze | 30 | 10 |
   | Mail | 90 | 45 |

3. Open the **Board** tab. Nothing has started, so the last time to turn back is **Mon 6:00 AM**. If you carry on, it will be **Mon 5:05 AM**, which leaves 55 minutes to undo both steps. Under Freeze it says "Start it by Mon 5:20 AM to keep a full retreat possible."
4. Press **Start**. Freeze would now take 10 minutes to undo, so the last time to turn back moves to **Mon 5:50 AM**.
5. Press **Call a retreat**, and then **Turn back**. The board tells you to stop Freeze, which is the one undo job. It expects everything to be undone in 10 minutes, so if it's Saturday at 9:00 AM, it shows **Sat 9:10 AM**.
6. Press **Start undoing**, and then **Finish undoing**. If that's within a minute, the page asks whether you've finished already. Say yes, and the board says "Everything was undone".

For a real team, invite the leads and engineers under People. `stet run` prints the mail that it would send. People can also create their own accounts, which show them nothing until a lead adds them on a changeover's Team tab. Admins give out the roles, and can demote or disable each other. NOTES.md has the rest of the rules.

Times are shown and typed in your own zone. When the clocks go back, a typed time that comes twice means the first. When they go forward, one that's skipped is moved on by the gap, so 2:30 AM is saved as 3:30 AM.

## What's proved
A proved rule holds for every input, and not just for those that a test tried. This command proves the rules, and then runs the tests:

    stet prove --thorough && stet test --thorough --scripts

### A retreat
Until a retreat or a completion, the lead can always call a retreat, as long as they still have the lead role. After either one, no forward step starts or finishes, no finish is taken back, and no step is added, removed or moved. Neither can be taken back.

The undo jobs are exactly the started steps, in reverse of the order in which they started. They're only recorded in a retreat, in that order and one at a time. The steps to stop are just those that were running, and whose undo jobs haven't started. The order to stop one belongs to whoever owned it at the retreat, and never moves.

A changeover is only declared complete when every step has finished. Once it's complete or all undone, only its team, its lead and its log can change.

### The turning point and the forecast
The turning point is the reopening, less the undo minutes of the started steps. A retreat is forecast to end by the reopening if it begins by then, and not otherwise. Once it's under way, its end allows in full for the jobs that haven't begun, and it's over just when the last has finished.

A running job is forecast to end when its minutes are up, or now if it has overrun. A waiting step starts when the last that it waits for ends, and not before now or the start time. Undo jobs follow one another from now with no gaps, and a finished one keeps its recorded times.

The crossing step is the first that leaves too little time for a full retreat, once it and all before it have ended. They're taken in the order that NOTES.md gives, with none left out or counted twice. The time for "If you carry on" is the last at which everything that will have started can still be undone. It's never after the turning point as things stand.

### The go-ahead
Without a go-ahead, a ready step can start from the start time up to its "Start it by" time, and no later. It has no such time if a running step ends too late. However Starts coincide, a step only starts if it and every running step can end as planned and still leave time for a full retreat. That's judged only at the Start. So an overrun, a corrected estimate or a finish that's taken back can still lose the way back with no go-ahead.

The lead is asked whenever a Start is held, about the step that NOTES.md describes. Only they can give the go-ahead. It's accepted for that step from an up-to-date screen, and refused for any other step, or if the steps, the times or the lead have changed since they read the question. Until a retreat or a completion, any such change ends a go-ahead, and so does starting a step that fits without it.

### The plan and the work
No step starts before the start time, or before all that it waits for has finished. No plan can leave a step waiting for ever, and a change to a plan always leaves each chosen step above the one that chose it. The start time is fixed once a step has started, and the reopening is only moved to a time that's ahead.

Work is recorded at the server's time. A started step is never removed or renamed, what it waits for never changes, and no step moves up past it. Its start time and its place in the order of starting never change, and nor do an undo job's times.

A step's finish time only changes by being taken back. Until a retreat or a completion, its latest finish can be taken back just if that's within 10 minutes by the server's clock, and no step that waits for it has started. The step is then running again. The plan, the go-ahead, the turning point and every other step's record are as they were.

### Who can do what
Only a step's owner or the lead records it, or takes back its finish. Only the lead decides or changes the times, and only the lead or an admin changes the team. Only the team posts notes or changes the plan, and only the lead changes it once work has begun. Every change to a changeover adds a line to its log, with its real author and time, and no line is altered.

Only an admin can disable or enable an account, delete an invitation, or change the name on someone else's account.

A changeover is opened for its team and the admins, and isn't opened or listed for anyone else. Anyone else who asks for its board or its log gets just what they would if it didn't exist. No other board or log gives away its details, team or steps. But a lead who copies its plan with "Use again" can show the copy to anyone.

### Room, and older data
A new changeover, a note or a change to a plan is only saved if it leaves the memory that's kept for work under way, even when many arrive at once. The one exception is a change to nothing but steps' minutes, once work has begun. From then until the changeover is over, the lead's save of new minutes is accepted from an up-to-date screen, even on a nearly full site. That proof assumes a plan in which each chosen step is above the one that chose it.

One read of a log gives at most 2,000 lines, however long it has grown. A changeover that was saved while steps ran one at a time keeps its steps, and when each started and finished.

### Where the proofs stop
They trust Stet's store and sign-in. They don't cover a failed disk, the store's refusing a change for lack of memory, or whether an earlier release kept these rules. The proofs about "Start it by" and about a retreat's ending in time cover the years 1970 to 10,000.

Three rules are checked on every change instead, and the proofs rest on them. The lead and the owners are on the team, no two steps of a plan have one id, and each record of work is the only one for a step that's in the plan. A change that would break one isn't saved.

Nothing checks what a reply's timing gives away, and one about a large changeover does take a few milliseconds longer.

## What's only tested
- **The page.** No proof reaches it. It's only tested that it's sent the saved plan, gives the proved functions the right values and shows their answers, such as who has to stop a step. The same goes for every question that it asks.
- **Letting people through.** It's only tested that a step's owner and the lead can press Start and "Not finished yet", and that a press is judged by what their screen showed. The same goes for listing a changeover for its team and the admins, for what leads and admins can do to accounts, and for the rest about roles.
- **The forecast.** It's only tested that the totals for the whole plan are right, and that a finished step keeps its recorded times.
- **What's left alone.** It's only tested that other changes leave a go-ahead standing, and that a copy keeps what each step waits for.
- **The log.** It's only tested that each line says the right thing, and that a read gives the right lines.
- **Privacy.** It's only tested that a hidden changeover's log, the order of the list and a refused change give nothing away.
- **Room.** It's only tested that memory and sizes are measured rightly, and that enough is kept.
- **Older data.** It's only tested that the oldest data keeps the rest, such as a retreat and its undo jobs, and that data from later releases opens.

Any other rule in NOTES.md is only tested too. The tests include old screens, races, lost replies, strangers, crashes, wrong clocks, and weekends on which the clocks change. share/forecast.tests and src/routes.tests compare the forecast and the server with plain models, on generated weekends and calls. The scripts in test/ run the built server on the largest plans, with its memory nearly full, and on data from the last three releases. slow/most_choices.py runs a plan in which each step has chosen all above it, and has to be run by hand.

## Reading the code
Start with share/checklist.stet and then share/forecast.stet, which both sides use. The top of the second explains the words in both, and says which of its parts answers what. The server is in src/, where access.stet says who may do what, and rules.stet has the rules for what's saved. The page starts at site/src/app.stet. AGENTS.md says where a change goes.

The page uses Stet's look, data table, sortable list, tabs, dialogs, menus, combobox, multi-select and tooltips. It leaves out the data table for the plan, whose rows are dragged, and for the timeline, which is a drawing in a fixed order. It leaves out toasts, since news of a retreat mustn't fade, and relative times, since its countdowns go by the server's clock. The sortable list can't lock a row, so a started step that's below a waiting one keeps its handle, and moving it is refused.

## When room runs short
The site keeps memory free for work that's under way: half of STET_MEMORY, or a quarter plus seven times its largest plan, whichever is more. The plan counts because recording a step copies it. With 128 MB that's 64 MB, or about 100 MB if it holds 300 steps with every text at its limit. A new changeover, copy, note or change to a plan that would eat into that is refused, with a message that the site is nearly full and needs more memory, and nothing of it is saved. Everything else carries on, such as signing in, recording work, the lead's decisions, and changes to the name, the times, the team or the accounts. Once work has begun, so does the lead's save of a step's minutes alone. A step that's done and undone adds a few KB, so the room lasts for thousands of them.

The kept room doesn't help with:
- a full or failed disk, which can refuse even a retreat;
- the kept room being used up by what's still accepted, such as a flood of new accounts, team changes, moved times, corrected minutes, or finishes that are taken back;
- a server that already holds more than this allows, as when STET_MEMORY has been lowered;
- a rush of requests, such as many screens reading a plan of several MB at once. A change may then be refused until it's tried again.

## Putting it online
For a hosting service, run `stet release --verify --target x86_64-linux-gnu` and then `stet deploy docker`, which adds a Dockerfile and out/backup. Ship everything in out/, and give it these settings. `stet doc DEPLOY BACKUPS` has the rest.
- HOST=0.0.0.0 serves other machines, and PORT is 8080 by default. HOSTS lists the names that people call it by, separated by commas, such as notes.example.com or a router's nas.lan or nas.fritz.box. The server refuses any other, apart from an address or a local name such as localhost.
- STET_BEHIND_PROXY=https says that a proxy in front of it handles TLS. With no proxy, as on a local network, set it to `none`. Passwords and cookies then travel unencrypted.
- DATA is the folder that it saves in, which has to be on a disk that lasts. After the first start, set DATA_THERE=1, so that it won't start empty if that disk is missing. Back it up with `out/backup --from FOLDER --to NEW_FOLDER`, and never with cp.
- STET_MEMORY is the memory that it may use, such as 2G, and otherwise it's the machine's. Nothing is ever deleted, so raise it when the site says that it's nearly full. A plan of 300 steps with every text at its limit takes 10 MB, and needs a server with 128 MB or more. If each step also chooses all those above it, that's 13 MB and 192 MB.
- ADMIN_EMAIL and ADMIN_PASSWORD add an admin. Use an address that's yours, since its mail can reset the password. If no admin can sign in, a new address adds another.
- Back up before you upgrade from a release in which a finish couldn't be taken back, or in which giving a step away moved the order to stop it. Its data opens as it was, but that release can't be started on it again.
- Before you upgrade from a release whose go-ahead outlasted changes to the plan, have any that stands withdrawn. The new one can't tell which plan it was given for.
- SMTP is the mail relay's HOST:PORT, and SMTP_LOGIN is user:password@HOST if it needs a login. MAIL_FROM is the sender's address, and SITE_URL is where a mail's links lead.
