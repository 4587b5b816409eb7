# Notes

README.md says what the turning point, the go-ahead and a retreat are. The lesser rules that it gives aren't repeated here.

## Rules that must always hold
### Who may see and do what
- Only a changeover's team and the admins can see it, its steps or its log.
- Only someone with the lead role can set up or lead a changeover. Admins give that role, and have it too.
- Only an admin can disable or enable an account, delete an invitation, or change the name on someone else's account. Leads can invite engineers.
- Only a changeover's lead can call a retreat, give the go-ahead, declare it complete or change its times.
- Only its lead or an admin can change its team, or hand the lead to someone else. The lead and every step's owner are on the team.
- Anyone on the team can write the plan until the first step starts. After that, only the lead can.
- Only a step's owner or the lead can record its start, its finish or its undoing.

### The plan and the work
- A step waits for every step above it, unless it's set to wait for only chosen steps above it, or for none. It never starts before all of those have finished, and no plan can leave it waiting for ever.
- A step that has started is never removed, moved or renamed, what it waits for is fixed, and no step moves up past it.
- A recorded time never changes, except that a step's finish can be **taken back**. Only its owner or the lead can do that, only within 10 minutes of it, and not after a retreat, a completion or the start of a step that waits for it. The step is then running again. No start time, place in the order of starting or other step's record changes, and nor does the turning point.
- A changeover is only complete once every step has finished, and that can't be taken back.
- Every change to a changeover is in its log, and no line of the log is ever altered.
- On a **nearly full site**, notes, copies and changes to plans never take the room that a retreat needs. The one such change that's still accepted is the lead's save of new minutes for any step, with nothing else changed, once work has begun and even in a retreat. Removing a step is refused like the rest, and so is a save that changes nothing. Nobody has a quota.

### Turning back
- The last time to turn back is the reopening time, less the undo minutes of every step that has started. A half-done step costs all of its undo minutes.
- Take the steps in the order in which they started, and then the rest by forecast start, with ties in list order. The step that would cross is the first for which the latest end so far, plus the undo minutes so far, is after the reopening. Ending exactly on time still fits.
- A Start needs the lead's **go-ahead** just if the latest end of that step and all running ones, plus the undo minutes of that step and all started ones, is after the reopening. That holds however Starts coincide, and the lead is asked whenever one is held. A go-ahead covers all the steps that are left, but never another plan, other times or another lead. So it ends when anyone adds, removes, moves or changes a step, when the start or the reopening is moved, or when the lead is handed on. It also ends when it's withdrawn, or when a step starts that fits without it, and the log says so each time. Nothing else ends it, not even its lead's being demoted or disabled.
- Once the lead calls a retreat, no forward step can start, even from an old screen. A retreat can't be taken back.
- Whoever owned a running step when the retreat was called is told to stop it, until its undo job starts.
- The undo list holds exactly the started steps, in reverse of the order in which they started. Its jobs are only done in a retreat, in that order, one at a time.

## Other rules that a user would notice
### Accounts
- Inviting someone again before they've accepted sends a new link, and ends the old one. If a lead does it, they keep their name, and the page says so. If an admin does, they get the name that was typed. Only admins are offered Delete.
- An admin can demote or disable a lead at once. If they lead any changeover that isn't over, the page names those and asks first. Each tab of such a changeover then tells everyone that nobody can call a retreat until an admin hands the lead on.

### Clocks
- The server's clock decides, whatever a device's says. A page reads it every minute, and goes by the device's only until the first answer. Between readings, a device's clock that's set back wins no time, and one that jumps ahead counts as time that has passed.
- When the clocks go back, a time in the hour that comes twice is shown with its zone, as in "1:30 AM EDT".
- If the server's clock is set back, recorded times stay as they are, and a finished job holds up nothing in the forecast. Nor does its end count as the latest so far for other steps, while that's ahead of the clock. Such a finish can be taken back while it's no more than 10 minutes ahead.

### Planning
- A plan has up to 300 steps, and a step takes up to a week to do or to undo.
- Removing a chosen step, or a move that would put it below one that chose it, is refused, naming the step that waits. A step that hasn't started can move down past one that has.
- The lead can correct a started step's owner, minutes and instructions, even in a retreat.
- The Plan tab's "To do everything" allows for steps that overlap. The tab marks a step as Running or Finished, or as Interrupted if it was running when a retreat was called. It and the log name up to three chosen steps, and give more by their numbers.
- Escape or a click outside "Edit step", "Name and times" or "New changeover" asks first if anything in it has been changed, and declining keeps all of it. What "Use again" filled in, someone else's save, and a field that's been changed back don't count. Cancel never asks.
- A changeover is never deleted, so one that isn't wanted is called off. A lead who can see one can use its plan again, with the same choices of what waits for what.

### The board and the log
- A step is ready once all that it waits for has finished. Ready steps can start in any order, and run together, even with one owner. The board shows every running and ready step, the reader's own first, and otherwise in list order.
- The board turns amber 30 minutes before the team would reach the turning point, and red once it has passed. If the crossing step's latest end is another step's, the board names both.
- The timeline is in the list's order. It marks the last time to turn back as things stand, and what that becomes if the team carries on.
- The lead is asked about the first ready step in the list that needs a go-ahead, or else about the step that's forecast to start next, if that will. The question says when the work would end by going on, warns if that's after the reopening, and says what will end the go-ahead.
- The page asks first if a job is finished in under a tenth of its minutes.
- For 5 seconds after a screen hears that its Finish or "Finish undoing" was accepted, and while it waits to hear, any Start or "Start undoing" on that screen asks first, naming the step. Declining records nothing, and accepting is judged as a press at that moment. The question goes if its button does, as in a retreat. Other screens aren't asked, even the same person's.
- "Not finished yet" takes back a finish. The board offers it to the step's owner and the lead, with the step's name and finish time, and lists several in the order in which they started. Each finish has 10 minutes of its own, and exactly 10 still counts. The button is off once a step that waits for it has started, which the board names, and is gone after a retreat or a completion. A press is for the finish that the person saw, so it's refused if that one has been taken back, even if there's a newer one. The log keeps the finish, beside a line that says who took it back. If a step has since started that would have needed a go-ahead, had this one been running, the press is still accepted. The board then names the step that crosses, and the lead isn't asked.
- A log is shown 1,000 lines at a time, and its search and filters cover just those.

### In a retreat
- The title of the changeover's tab begins with "RETREAT", even if that tab is hidden.
- A step that was running can't be finished. The order to stop it is given at once, even if its undo job isn't first, and stays put if that job is given to someone else. Everyone else reads who has to stop it, or "Whoever was running it" while that person is off the team. A retreat that an earlier release saved goes by the owners that it had at the upgrade.
- If the reader's next job is an undo job, the board says so, as in "your next job is undoing Files".
