// The next job's Start takes the place of Finish, so a screen asks first for 5 seconds after one.
// share/examples.tests has the plan of five steps.
import test_tabs { BrowserTab, css }
import server/scenarios { wait }
import ./main { play }
import ./scenes { Crew, side_by_side, words }

with scenarios, test_tabs

// It's 9:30, and Ann has just pressed Freeze's Finish on this tab.
fn finished_freeze(crew: Crew) -> BrowserTab {
  crew.ann.send(crew.start("Freeze"))
  wait(30m, jumps: 1)
  tab = crew.open(crew.ann, "board")
  tab.click("Finish")
  tab
}

fn turning_point(tab: BrowserTab) -> Text { words(tab, ".turning-point .figure")[0] }

test "a second click on Finish asks about the next step, and declining records nothing" {
  play(() => {
    crew = side_by_side()
    tab = finished_freeze(crew)
    wait(600ms)
    tab.click("Start")
    expect crew.last_line() == "Finished “Freeze”"
    expect words(tab, "dialog h2") == ["Start “Mail”?"]
    tab.click("Cancel")
    wait(10s)
    expect crew.last_line() == "Finished “Freeze”" and turning_point(tab) == "Mon 12:50 PM"
    tab.click("Not finished yet")
    expect crew.last_line() == "Took back the finish of “Freeze”"
  })
}

test "accepting starts the step, at the time of the answer" {
  play(() => {
    crew = side_by_side()
    tab = finished_freeze(crew)
    wait(600ms)
    tab.click("Start")
    wait(1m)
    tab.click("Yes, start it")
    expect words(tab, ".timing")[0].starts_with("Started Mon 9:31 AM")
    expect crew.last_line() == "Started “Mail”" and turning_point(tab) == "Mon 12:20 PM"
  })
}

test "nobody is asked after 5 seconds, or on another screen" {
  play(() => {
    crew = side_by_side()
    anns = finished_freeze(crew)
    bos = crew.open(crew.bo, "board")
    wait(1s)
    bos.click("Start")
    expect crew.last_line() == "Started “Files”"
    wait(5s)
    anns.click("Start")
    expect crew.last_line() == "Started “Mail”"
  })
}

test "a step doesn't start if a retreat is called while the question is open" {
  (answer, has_heard) = (each("Yes, start it", "Cancel"), each(true, false))
  play(() => {
    crew = side_by_side()
    tab = finished_freeze(crew)
    wait(600ms)
    tab.click("Start")
    if not has_heard { tab.set_network(:offline) }
    crew.lena.send(crew.retreat())
    wait(3s)
    tab.click(answer)
    tab.set_network(:ok)
    wait(10s)
    expect crew.last_line() == "Called a retreat, with 1 step to undo"
    expect tab.has_text(css("body"), "No forward step can start.") == (answer != "Cancel")
  })
}

test "a click after Finish undoing asks about the next undo job" {
  play(() => {
    crew = side_by_side()
    crew.get_through(["Freeze"])
    for call in [crew.start("Mail"), crew.retreat(), crew.start_undo("Mail")] {
      crew.lena.send(call)
    }

    wait(30m, jumps: 1)
    tab = crew.open(crew.ann, "board")
    tab.click("Finish undoing")
    wait(1s)
    tab.click("Start undoing")
    expect crew.last_line() == "Finished undoing “Mail”"
    expect words(tab, "dialog h2") == ["Start undoing “Freeze”?"]
    tab.click("Yes, start it")
    expect crew.last_line() == "Started undoing “Freeze”"
  })
}
