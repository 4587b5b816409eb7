// Follows "Try it" in README.md, so keep the two in step.
import test_tabs { css, open_tab }
import server/scenarios
import server/scenarios { move_clock }
import ./account { sign_in_by_form }
import ./main { play }
import ./scenes { turning_point, words }

with scenarios, test_tabs

test "an admin sets up a small changeover, starts it and turns back" {
  play(() => {
    move_clock(5 * 24h)  // It's Saturday at 9:00.
    tab = open_tab("/")
    sign_in_by_form(tab, "admin", "a-password")
    tab.click("New changeover")
    tab.type("Name", "Mail merger")
    tab.type("First department", "North")
    tab.type("Second department", "South")
    tab.type("Work starts", "2027-03-06T00:00")
    tab.type("Business reopens", "2027-03-08T06:00")
    tab.click("Create")

    tab.click("Plan")
    for (title, to_do, to_undo) in [("Freeze", "30", "10"), ("Mail", "90", "45")] {
      tab.type("What has to be done", title)
      tab.type("Owner", "Admin (North)")
      tab.type("Minutes to do", to_do)
      tab.type("Minutes to undo", to_undo)
      tab.click("Add step")
    }

    tab.click("Board")
    expect turning_point(tab) == "Mon 6:00 AM"
    expect words(tab, ".key.turning")[1] == "If you carry on, Mon 5:05 AM"
    expect words(tab, ".timing") == ["Start it by Mon 5:20 AM to keep a full retreat possible."]
    tab.click("Start")
    expect turning_point(tab) == "Mon 5:50 AM"

    tab.click("Call a retreat")
    tab.click("Turn back")
    expect tab.has_text(css(".job"), "Stop it now.")
      and words(tab, ".timeline b") == ["Undo: Freeze"]
    expect words(tab, ".figure") == ["Sat 9:10 AM"]
    for button in ["Start undoing", "Finish undoing", "Yes, it's finished"] { tab.click(button) }
    expect tab.is_visible("Everything was undone")
  })
}
