# Last Time to Turn Back

A checklist for two IT departments that are moving onto one system over a weekend. They list the steps, each with an owner, minutes to do and minutes to undo, and record each start and finish. The board keeps showing the last moment at which a full retreat still fits, and the step that would cross it. That step waits for the lead's go-ahead. If the lead calls a retreat instead, the list becomes undo jobs.

    ADMIN_EMAIL=you@example.com ADMIN_PASSWORD=… stet run --watch   # then open http://127.0.0.1:8081
    stet prove --thorough && stet test --thorough --scripts

Both need Node 22.15 or later. Sign in as the admin, and invite the leads and engineers under People, or let them join and give them roles there. `stet run` prints the mail. A lead then sets up a changeover and adds its team. Leads can invite and disable engineers, and admins can demote or disable each other. NOTES.md has the rules and the open questions.

## What's proved
The store checks these on every change, and it's proved that no mutation can break one (src/state.stet and src/rules.stet):
- After a retreat no forward step starts or finishes. Neither a retreat nor a completion is taken back.
- Steps and undo jobs are recorded in order, one at a time, at the server's time, and by their owner or the lead. Undo jobs are only recorded in a retreat.
- A started step is never removed, moved or renamed, and its recorded times never change.
- Without the lead's go-ahead, a step only starts if its minutes and a full retreat fit before the reopening.
- Only the lead decides or changes the times, and only the lead or an admin changes the team. Only the team changes the plan, and only the lead once work has begun.
- Every change to a changeover adds a line to its log, and no line is altered. What the line says is only tested.

These are proved of the functions that work them out (share/, src/progress.stet and src/access.stet):
- The undo list is exactly the started steps in reverse, and the turning point is the reopening less their undo minutes.
- A retreat is forecast to end by the reopening if it begins by the turning point, and not otherwise. That covers the years 1970 to 10,000.
- The crossing step is the first whose forecast end leaves too little time to undo. Forecasting those ends is only tested.
- Whatever the clock or the work says, a retreat is accepted until the lead has decided. That the lead is let through to ask is only tested.
- A changeover is only opened for its team and the admins, and anyone else who asks for its log is refused. That no other reply gives them away is only tested.

## What's only tested
All that the page shows, the accounts and their roles, and the rest of NOTES.md. That the lead and the owners are on the team is checked on every change. The tests include old screens, races, lost replies, strangers, crashes and a wrong device clock, and compare the forecast with a model that plays each minute.

## Reading the code
Start with share/checklist.stet and share/forecast.stet, which both sides use. src/ is the server, and src/access.stet says who may do what. The page starts at site/src/app.stet.

The page uses Stet's look, data table, sortable list, tabs, dialogs, menus, combobox and tooltips. It leaves out the data table for the plan, whose rows are dragged, and for the timeline, which is a drawing in a fixed order. It leaves out toasts, since news of a retreat mustn't fade, and relative times, since its countdowns go by the server's clock.

## Putting it online
For a hosting service, run `stet release --verify --target x86_64-linux-gnu` and then `stet deploy docker`, which adds a Dockerfile and out/backup. Ship everything in out/, and give it these settings. `stet doc DEPLOY BACKUPS` has the rest.
- HOST=0.0.0.0 serves other machines, and PORT is 8080 by default. HOSTS lists the names that people call it by, separated by commas, such as notes.example.com or a router's nas.lan or nas.fritz.box. The server refuses any other, apart from an address or a local name such as localhost.
- STET_BEHIND_PROXY=https says that a proxy in front of it handles TLS. With no proxy, as on a local network, set it to `none`. Passwords and cookies then travel unencrypted.
- DATA is the folder that it saves in, which has to be on a disk that lasts. After the first start, set DATA_THERE=1, so that it won't start empty if that disk is missing. Back it up with `out/backup --from FOLDER --to NEW_FOLDER`, and never with cp.
- ADMIN_EMAIL and ADMIN_PASSWORD add an admin. Use an address that's yours, since its mail can reset the password. If no admin can sign in, a new address adds another.
- SMTP is the mail relay's HOST:PORT, and SMTP_LOGIN is user:password@HOST if it needs a login. MAIL_FROM is the sender's address, and SITE_URL is where a mail's links lead.
