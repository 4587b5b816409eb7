# Notes

## Open questions
- **Should a go-ahead end when its lead is demoted or disabled?** Here it stands until an admin hands the lead on, since that isn't among the things that end one. So if a stolen account gave it, a step can still cross meanwhile.
- **Should a site that's nearly full also refuse new names, team changes and accounts?** Here it doesn't, since handing on the lead can need them. Each takes little room, but some tens of thousands would use up what a 128 MB server keeps.

## Rules that must always hold
Who may see and do what:
- Only a changeover's team and the admins can see it, its steps or its log.
- Only someone with the lead role can set up or lead a changeover. Admins give that role, and have it too.
- Only an admin can disable or enable an account, or delete an invitation that's disabled. Leads can invite engineers.
- Only a changeover's lead can call a retreat, give the go-ahead, declare it complete or change its times.
- Only its lead or an admin can change its team, or hand the lead to someone else.
- Anyone on the team can write the plan until the first step starts. After that, only the lead can.
- Only a step's owner or the lead can record its start, its finish or its undoing.
- The lead and every step's owner are on the team.

The work:
- Steps run one at a time, in the order of the list, each after the one before it has finished.
- A step that has started is never removed, moved or renamed, and a recorded time never changes.
- The last time to turn back is the reopening time, less the undo minutes of every step that has started. A half-done step costs all of its undo minutes.
- The step that would cross it is the first one after which a full retreat would end later than the reopening. Ending exactly on time still fits.
- A step that would cross it waits for the lead's go-ahead, and never starts without one.
- No step crosses on a go-ahead that was given for another plan, for other times, or by another lead.
- Once the lead calls a retreat, no forward step can start, even from an old screen.
- A retreat can't be taken back, and neither can declaring the changeover complete.
- The undo list holds exactly the steps that were started, in reverse order.
- Undo jobs are only done in a retreat, in that order, one at a time.
- Every change to a changeover is in its log, and no line of the log is ever altered.
- Notes, plans and copies never take the room that a retreat needs. There are no quotas.

## Other rules that a user would notice
- Anyone can create an account, but it shows them nothing until they're put on a team.
- An admin can demote or disable a lead at once. If they lead any changeover that isn't over, the page names those and asks first.
- While the lead of a changeover that isn't over is disabled or lacks the role, each of its tabs tells everyone that nobody can call a retreat until an admin hands the lead on.
- The server's clock decides, whatever a device's clock says. Times are shown in the reader's own zone.
- A page reads the server's clock every minute, and goes by the device's only until the first answer. Between readings, a device's clock that's set back wins no time, and one that jumps ahead counts as time that has passed.
- When the clocks go back, a time in the hour that comes twice is shown with its zone, as in "1:30:00 AM EDT".
- If the server's clock is set back, recorded times stay as they are, and a finished job holds up nothing in the forecast.
- The board turns amber 30 minutes before the team would reach the turning point, and red once it has passed.
- During a retreat, the title of a changeover's tab begins with "RETREAT", even if that tab is hidden.
- A start or a finish can't be taken back. The page asks first if a job is finished in under a tenth of its minutes.
- No step starts before the changeover's start time. The lead can bring that forward.
- A step that has overrun is forecast to finish right now, so the forecast slips for as long as it runs.
- A retreat can be called at any time until the changeover is declared complete, even after the turning point.
- A step that's running when a retreat is called can't be finished. It's the first undo job.
- The go-ahead can be given once the next step is forecast to cross, even while another is running. It's refused if any step, either time or the lead has changed since the lead read it.
- A go-ahead covers all the steps that are left. It ends when it's withdrawn, when anyone adds, removes, moves or changes a step, when the start or the reopening is moved, when the lead is handed on, or when a step starts that fits without it. The log says so each time, and the lead's dialog says what will end it.
- Notes, finishes, new names, other changes to the team, and a save or a move that changes nothing all leave a go-ahead standing.
- The reopening can only be set to a time that's still ahead. The start can't be moved once work has begun.
- The lead can still correct a started step's owner, minutes and instructions, even in a retreat.
- Once a changeover is over, only its team and its notes can change. A lead who can see it can use its plan again.
- When room runs short, the site refuses new changeovers, copies, notes and changes to plans, saves nothing of them, and says that it's nearly full and needs more memory. That includes removing or correcting a step, and a save that changes nothing.
- People can then still sign in, read, record steps and undo jobs, give or withdraw a go-ahead, change the name, times and team, hand on the lead, call a retreat and declare a changeover complete.
- A log is shown 1,000 lines at a time, and its search and filters cover just those.
- A changeover is never deleted. One that isn't wanted is called off.
- A plan has up to 300 steps, and a step takes up to a week to do or to undo.
