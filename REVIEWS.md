# Reviews

## 2027-01-08, of commit 4658521

**No bug found.**

### What was tried
On the built server, with Chromium, unless it says "in a scene".
- **The board's figures.** 70 random plans with overlaps, go-aheads and finishes taken back, in a zone that's off by half an hour. The turning point, the crossing step, the end of the work, the lead's question, the Start buttons and the undo list all matched a model written from NOTES.md.
- **Doing it twice.** A double click, a double tap and a held Enter on Finish each recorded one finish and nothing else. In a scene, a Finish that the network repeated after a take-back and a restart wasn't saved again.
- **Changes under an open dialog.** A take-back under "Declare it complete", a retreat under "Finished already?", and a Start under "Edit step".
- **Outages.** An open board said that it was out of date, and caught up after the server was killed and restarted. It also followed changes after its session ended and was signed in again. In scenes, the server's clock was set back and ahead.
- **Strangers and accounts.** Reading or retreating another team's changeover, re-inviting or deleting an active account or an invited lead, and joining with an invited address were all refused.
- **Limits.** Three plans of 300 steps (in a row, all at once, and each choosing all above it) with 200 started: a tab loaded in under 1.5 s of browser time. Also 4,000 emoji in each instruction, odd white space, and the years 1 and 9999.
- **The gaps in README.md's "When room runs short",** at 128 MB. With 40 readers looping on a 2.4 MB plan, none of 20 Starts and Finishes was refused. On a nearly full site, one engineer's script finished a step and took it back about 25,000 times before her calls were refused for room, and both leads could still call a retreat. A full disk, and a flood from many accounts, weren't tried.

### For the owner to decide
Each was seen, and none breaks a written rule. The likeliest to hurt is first.
1. **A mistaken Finish can give up the way back without the lead being asked** (NOTES.md, third question). It's 9:00 and the reopening is 12:00. Ann's Long (120 to do, 50 to undo) is running, so Bo's Short (10, 20) is refused. Ann presses Finish, Bo starts Short, and Ann presses "Not finished yet". Long now runs until 11:00, and the turning point is 10:50. The board names Short as crossing, but the lead's card asks nothing, and no line of the log says that this happened. Should the lead be told?
2. **After a mistaken Finish and then a retreat, its owner isn't told by name to stop** (NOTES.md, second question). Ann and Bo are running Mail and Files. Ann presses Finish by mistake, and Lena calls a retreat a minute later. The board says to stop Files, and says nothing of Mail beyond "Stop all forward work". Ann can't take the finish back.
3. **The next step's Start appears just where Finish was, and pressing it is final** (NOTES.md, first question). Ann owns Freeze and Mail, which waits for it. She clicks Finish, and clicks the same spot 0.6 s later. Mail starts with no question, its undo minutes count from then on, and Freeze's "Not finished yet" is off. Should so quick a Start ask first, as a quick Finish does?
4. **Any lead can rename or delete another team's engineer who hasn't yet accepted their invitation.** Lena invites Cy, puts him on her team and gives him a step. Max, a lead who can't see that changeover, invites the same address as "Zed", and Lena's team then shows Zed. Max deletes the invitation, and the step belongs to "Deleted account". Her log shows neither change. Invited again, Cy has a new account that's on no team. Should this be left to admins, as disabling is?
5. **A nearly full site refuses a correction to a running step's undo minutes** (a rule in NOTES.md). Lena's change of Freeze from 10 to 120 was refused, so the board goes on showing a turning point that she knows is 110 minutes too late. Should that one change be let through?
