# Reviews

The owner has settled all ten questions below. The first review's 3, 4 and 5 and the second's 1 and 2 have been fixed, as NOTES.md now says. The rest stay as they work today.

## 2027-01-08, of commit 4658521

**No bug found.**

### What was tried
On the built server, with Chromium, unless it says "in a scene".
- **The board's figures.** 70 random plans with overlaps, go-aheads and finishes taken back, in a zone that's off by half an hour. The turning point, the crossing step, the end of the work, the lead's question, the Start buttons and the undo list all matched a model written from NOTES.md.
- **Doing it twice.** A double click, a double tap and a held Enter on Finish each recorded one finish and nothing else. In a scene, a Finish that the network repeated after a take-back and a restart wasn't saved again.
- **Changes under an open dialog.** A take-back under "Declare it complete", a retreat under "Finished already?", and a Start under "Edit step".
- **Outages.** An open board said that it was out of date, and caught up after the server was killed and restarted. It also followed changes after its session ended and was signed in again. In scenes, the server's clock was set back and ahead.
- **Strangers and accounts.** Reading or retreating another team's changeover, re-inviting or deleting an active account or an invited lead, and joining with an invited address were all refused.
- **Limits.** Three plans of 300 steps (in a row, all at once, and each choosing all above it) with 200 started: a tab loaded in under 1.5 s of browser time. Also 4,000 emoji in each instruction, odd white space, and the years 1 and 9999.
- **The gaps in README.md's "When room runs short",** at 128 MB. With 40 readers looping on a 2.4 MB plan, none of 20 Starts and Finishes was refused. On a nearly full site, one engineer's script finished a step and took it back about 25,000 times before her calls were refused for room, and both leads could still call a retreat. A full disk, and a flood from many accounts, weren't tried.

### For the owner to decide
Each was seen, and none breaks a written rule. The likeliest to hurt is first.
1. **A mistaken Finish can give up the way back without the lead being asked** (NOTES.md, third question). It's 9:00 and the reopening is 12:00. Ann's Long (120 to do, 50 to undo) is running, so Bo's Short (10, 20) is refused. Ann presses Finish, Bo starts Short, and Ann presses "Not finished yet". Long now runs until 11:00, and the turning point is 10:50. The board names Short as crossing, but the lead's card asks nothing, and no line of the log says that this happened. Should the lead be told?
2. **After a mistaken Finish and then a retreat, its owner isn't told by name to stop** (NOTES.md, second question). Ann and Bo are running Mail and Files. Ann presses Finish by mistake, and Lena calls a retreat a minute later. The board says to stop Files, and says nothing of Mail beyond "Stop all forward work". Ann can't take the finish back.
3. **The next step's Start appears just where Finish was, and pressing it is final** (NOTES.md, first question). Ann owns Freeze and Mail, which waits for it. She clicks Finish, and clicks the same spot 0.6 s later. Mail starts with no question, its undo minutes count from then on, and Freeze's "Not finished yet" is off. Should so quick a Start ask first, as a quick Finish does?
4. **Any lead can rename or delete another team's engineer who hasn't yet accepted their invitation.** Lena invites Cy, puts him on her team and gives him a step. Max, a lead who can't see that changeover, invites the same address as "Zed", and Lena's team then shows Zed. Max deletes the invitation, and the step belongs to "Deleted account". Her log shows neither change. Invited again, Cy has a new account that's on no team. Should this be left to admins, as disabling is?
5. **A nearly full site refuses a correction to a running step's undo minutes** (a rule in NOTES.md). Lena's change of Freeze from 10 to 120 was refused, so the board goes on showing a turning point that she knows is 110 minutes too late. Should that one change be let through?

## 2027-01-08, of commit d422aab

**No bug found.** This one looked where the review above didn't.

### What was tried
On the built server, with Chromium, unless it says "in a scene".
- **Writing the plan.** Dragging with the mouse, also while a step started, a step was removed or a retreat was called. Two people editing one step. Minutes such as "1,440", "1.5", "1:30" and "2h", in English and German browsers. "Use again", and then Back and Forward. A half-typed step or note was quoted in a notice once a change of tab, a reload or a retreat had cleared it.
- **Hearing of a retreat.** It reached the titles of nine windows in one browser, a tab opened in the background, and a hidden tab that had been offline for 50 s. Double clicks on undo jobs recorded one thing each.
- **Access that changes under an open screen.** Being taken off the team and put back, demoted and restored, or disabled. In 150 races of two admins demoting each other, one was always left. ADMIN_EMAIL set to an engineer's address made nobody an admin. In a scene, an expired invitation was sent again, and its holder kept their place on the team.
- **The saved data.** The server was killed 12 times amid Starts, Finishes and a retreat. None of 1,260 acknowledged changes was lost, and no work was logged after a retreat. It refused to start on a journal that was empty or altered, a missing folder, or one in use. On a journal that was cut short it started without the lost changes, even a retreat, and warned in its own log.
- **Strangers.** At 128 MB, 140,000 refused calls from one account and 25,000 requests to join or reset a password left room for a note and a retreat. HTML in notes was shown as text.
- **A whole weekend on one screen.** A board left open for 44 hours of sped-up browser time kept under 5 MB of script memory. One of 300 steps kept the browser 5% busy. Each tab fits a phone 360 px wide, unless a name has a very long word: one of 59 letters in the changeover's name doubled the page's width.
- **Putting it online.** `stet release` passed. Its `--verify` and `stet deploy docker` need tools that weren't installed, so those and backups weren't tried. Nor were a real mail relay, and a flood from many accounts.

### For the owner to decide
Each was seen, and none breaks a written rule. The likeliest to hurt is first.
1. **A click beside "Edit step" throws away what was typed, with no word.** Lena edits Mail, writes how to undo it, and clicks outside the dialog. It closes, no notice quotes her text, and the field is empty when she opens it again. Escape closes it with no notice too. Should it ask first?
2. **Giving away an undo job also moves the order to stop.** Ann is running Mail when a retreat is called, and reads "Stop it now." Lena makes Bo its owner, so that he can undo it. Ann, who may still be at work on it, now reads "bo has to stop it now", and Bo is told to stop it. Only the general "Stop all forward work" is left for her. Should whoever was running it still be told?
3. **When the server can't save a retreat, the team's boards show nothing wrong** (gaps in README.md's "When room runs short"). With its writes failing, by a limit on file size that stood in for a full disk, Lena's retreat was still waiting after 13 s, and was then refused with "no room to save that". Ann's board said "Under way" throughout, with no warning. A retreat was also refused once STET_MEMORY was lowered to 112 MB over 90 MB in use, though not at 128 MB. Should the refusal tell the lead to reach the team another way?
4. **Nothing says that a step's owner has been disabled.** The admin disables Bo, who owns Files, which is ready. Lena's Board, Plan and Team tabs show him as before, though he can't sign in to start or undo it. A disabled lead gets a warning. Should an owner?
5. **"Use again" leaves no trace in the original** (a gap that README.md names). Max is on Lena's team and has the lead role. He copies her plan, takes her team off the copy and adds Eve, who then reads its instructions. Lena can't see the copy, and her log doesn't mention it. Should it?
