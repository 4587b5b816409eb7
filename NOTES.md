# Notes

## Open questions
None.

## Rules that must always hold
Who may see and do what:
- Only a changeover's team and the admins can see it, its steps or its log.
- Only someone with the lead role can set up or lead a changeover. Admins give that role, and have it too.
- Only an admin can disable or enable an account. Leads can invite engineers.
- Only an admin can delete an invitation, or change the name on someone else's account.
- Only a changeover's lead can call a retreat, give the go-ahead, declare it complete or change its times.
- Only its lead or an admin can change its team, or hand the lead to someone else.
- Anyone on the team can write the plan until the first step starts. After that, only the lead can.
- Only a step's owner or the lead can record its start, its finish or its undoing.
- Only a step's owner or the lead can take back its finish, and only within 10 minutes of it.
- The lead and every step's owner are on the team.

The work:
- A step waits for every step above it, unless it's set to wait for only chosen steps above it, or for none.
- No step starts before all that it waits for has finished, and no plan can leave a step waiting for ever.
- A step that has started is never removed, moved or renamed, what it waits for is fixed, and no step moves up past it. A recorded time never changes, except that a step's finish can be taken back.
- Taking back a finish never changes a start time, another step's record or the turning point.
- A changeover is only complete once every step has finished.
- The last time to turn back is the reopening time, less the undo minutes of every step that has started. A half-done step costs all of its undo minutes.
- Take the steps in the order in which they started, and then the rest by forecast start, with ties in list order. The step that would cross is the first for which the latest end so far, plus the undo minutes so far, is after the reopening. Ending exactly on time still fits.
- A Start needs the lead's go-ahead just if the latest end of that step and all running ones, plus the undo minutes of that step and all started ones, is after the reopening.
- However Starts coincide, none gives up the way back without a go-ahead, and the lead is asked whenever one is held for it.
- No step crosses on a go-ahead that was given for another plan, for other times, or by another lead.
- Once the lead calls a retreat, no forward step can start, even from an old screen.
- Whoever owned a running step when the retreat was called is told to stop it, until its undo job starts.
- A retreat can't be taken back, and neither can declaring the changeover complete.
- The undo list holds exactly the started steps, in reverse of the order in which they started.
- Undo jobs are only done in a retreat, in that order, one at a time.
- Every change to a changeover is in its log, and no line of the log is ever altered.
- Once work has begun, the lead can correct a step's minutes on a nearly full site. Notes, copies and other changes to plans never take the room that a retreat needs. There are no quotas.

## Other rules that a user would notice
- Anyone can create an account, but it shows them nothing until they're put on a team.
- Inviting someone again before they've accepted sends a new link, and ends the old one. If a lead does it, they keep their name, and the page says so. If an admin does, they get the name that was typed. Only admins are offered Delete.
- An admin can demote or disable a lead at once. If they lead any changeover that isn't over, the page names those and asks first.
- While the lead of a changeover that isn't over is disabled or lacks the role, each of its tabs tells everyone that nobody can call a retreat until an admin hands the lead on.
- The server's clock decides, whatever a device's clock says. Times are shown in the reader's own zone.
- A page reads the server's clock every minute, and goes by the device's only until the first answer. Between readings, a device's clock that's set back wins no time, and one that jumps ahead counts as time that has passed.
- When the clocks go back, a time in the hour that comes twice is shown with its zone, as in "1:30 AM EDT".
- If the server's clock is set back, recorded times stay as they are, and a finished job holds up nothing in the forecast. Nor does its end count as the latest so far for other steps, while that's ahead of the clock.
- The board turns amber 30 minutes before the team would reach the turning point, and red once it has passed.
- During a retreat, the title of a changeover's tab begins with "RETREAT", even if that tab is hidden.
- A step is ready once all that it waits for has finished. Ready steps can start in any order, and run together, even with one owner.
- The board shows every running and ready step, the reader's own first, and otherwise in list order.
- A waiting step is forecast to start when the last that it waits for ends, and not before now or the start time. "To do everything" allows for overlaps in the same way.
- If the crossing step's latest end is another step's, the board names both.
- The timeline keeps the list's order. It marks the last time to turn back as things stand, and what that becomes if the team carries on.
- Setting what a step waits for is a change to it like any other. Removing a chosen step, or a move that would put it below one that chose it, is refused, naming the step that waits.
- A step that hasn't started can move down past one that has.
- Escape or a click outside "Edit step", "Name and times" or "New changeover" asks first if anything in it has been changed, and declining keeps all of it. What "Use again" filled in, someone else's save, and a field that's been changed back don't count. Cancel never asks.
- The Plan tab and the log name up to three chosen steps, and give more by their numbers.
- The Plan tab marks a step as Running or Finished, or as Interrupted if it was running when a retreat was called.
- The page asks first if a job is finished in under a tenth of its minutes. A start can't be taken back, and nor can an undo job's finish.
- For 5 seconds after a screen hears that its Finish or "Finish undoing" was accepted, and while it waits to hear, any Start or "Start undoing" on that screen asks first, naming the step. Declining records nothing, and accepting is judged as a press at that moment. The question goes if its button does, as in a retreat. Other screens aren't asked, even the same person's.
- For 10 minutes after a step's finish, the board shows its owner and the lead its name and finish time, with "Not finished yet". Several are listed in the order in which they started. Exactly 10 minutes still counts, and a later try is refused as too late. If the server's clock is set back, a finish that's dated ahead of it can be taken back while it's no more than 10 minutes ahead.
- Taking back a finish puts the step back to running, with its start time and its place in the order of starting. The finish stays in the log, beside a line that says who took it back, and counts nowhere else. The next finish has 10 minutes of its own.
- A press is for the finish that the person saw. It's refused if that one has been taken back, even if the step has been finished again.
- Once a step that waits for it has started, "Not finished yet" is off, and the board names that step. After a retreat or a completion, the button is gone. A try from an old screen is refused in each case.
- A finish can be taken back even if another step has since started that would have needed a go-ahead, had this one been running. The board then names the step that crosses, and the lead isn't asked.
- No step starts before the changeover's start time. The lead can bring that forward.
- A step that has overrun is forecast to finish right now, so the forecast slips for as long as it runs.
- A retreat can be called at any time until the changeover is declared complete, even after the turning point.
- A step that's running when a retreat is called can't be finished. Whoever owned it then is told to stop at once, even if its undo job isn't first, or is given to someone else. Everyone else reads that person's name, or "Whoever was running it" while they're off the team. A retreat that an earlier release saved goes by the owners that it had at the upgrade.
- If the reader's next job is an undo job, the board says so, as in "your next job is undoing Files".
- The lead is asked about the first ready step in the list that needs a go-ahead, or else about the step that's forecast to start next, if that will. The question says when the work would end by going on, and warns if that's after the reopening.
- The lead's answer is refused if the question has moved to another step, or if any step, either time or the lead has changed since they read it.
- A go-ahead covers all the steps that are left. It ends when it's withdrawn, when anyone adds, removes, moves or changes a step, when the start or the reopening is moved, when the lead is handed on, or when a step starts that fits without it. The log says so each time, and the lead's dialog says what will end it.
- Notes, finishes, taking back a finish, new names, other changes to the team, and a save or a move that changes nothing all leave a go-ahead standing. So does its lead's being demoted or disabled, until the lead is handed on.
- The reopening can only be set to a time that's still ahead. The start can't be moved once work has begun.
- The lead can still correct a started step's owner, minutes and instructions, even in a retreat.
- Once a changeover is over, only its team and its notes can change. A lead who can see it can use its plan again, with the same choices of what waits for what.
- When room runs short, the site refuses new changeovers, copies, notes and changes to plans, saves nothing of them, and says that it's nearly full and needs more memory. That includes removing a step, and a save that changes nothing.
- The one change to a plan that it then accepts is the lead's save of new minutes, to do or to undo, with nothing else changed, once work has begun. That can be for any step, even in a retreat, and counts like any other change to a step.
- People can then still sign in, read, record steps and undo jobs, take back a finish, give or withdraw a go-ahead, change the name, times and team, hand on the lead, call a retreat and declare a changeover complete. New names and accounts are accepted too.
- A log is shown 1,000 lines at a time, and its search and filters cover just those.
- A changeover is never deleted. One that isn't wanted is called off.
- A plan has up to 300 steps, and a step takes up to a week to do or to undo.
