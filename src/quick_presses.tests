// Start and Finish take each other's place, so a screen asks first about a press that may be a
// slip. share/examples.tests has the plan of five steps.
import test_tabs { BrowserTab, css }
import server/scenarios { becomes_true, wait }
import ../share/examples { step }
import ./main { play }
import ./scenes { Crew, planned_as, side_by_side, turning_point, words }

with scenarios, test_tabs

// ## A Start within 5 seconds of a Finish

// Freeze started at 9:00, and Ann has just pressed its Finish on this tab.
fn finished_freeze(crew: Crew, after: Duration = 30m) -> BrowserTab {
  crew.ann.send(crew.start("Freeze"))
  wait(after, jumps: 1)
  tab = crew.open(crew.ann, "board")
  tab.click("Finish")
  tab
}

test "a second click on Finish asks about the next step, and declining records nothing" {
  play(() => {
    crew = side_by_side()
    tab = finished_freeze(crew)
    wait(600ms)
    tab.click("Start")
    expect crew.last_line() == "Finished “Freeze”"
    expect words(tab, "dialog h2") == ["Start “Mail”?"] and tab.is_focused("Cancel")
    tab.click("Cancel")
    wait(10s)
    expect crew.last_line() == "Finished “Freeze”" and turning_point(tab) == "Mon 12:50 PM"
    tab.click("Not finished yet")
    expect crew.last_line() == "Took back the finish of “Freeze”"
  })
}

test "accepting starts the step, at the time of the answer" {
  play(() => {
    crew = side_by_side()
    tab = finished_freeze(crew)
    wait(600ms)
    tab.click("Start")
    wait(1m)
    tab.click("Yes, start it")
    expect words(tab, ".timing")[0].starts_with("Started Mon 9:31 AM")
    expect crew.last_line() == "Started “Mail”" and turning_point(tab) == "Mon 12:20 PM"
  })
}

// After 10:50 it's too late to start Mail without a go-ahead.
test "accepting is refused if a press would be by then" {
  play(() => {
    crew = side_by_side()
    tab = finished_freeze(crew, after: 109m)
    wait(600ms)
    tab.click("Start")
    wait(1m)
    tab.click("Yes, start it")
    expect tab.has_text(css("body"), "so it needs the lead's go-ahead.")
    expect crew.last_line() == "Finished “Freeze”"
  })
}

test "nobody is asked after 5 seconds, or on another screen" {
  play(() => {
    crew = side_by_side()
    anns = finished_freeze(crew)
    bos = crew.open(crew.bo, "board")
    wait(1s)
    bos.click("Start")
    expect crew.last_line() == "Started “Files”"
    wait(5s)
    anns.click("Start")
    expect crew.last_line() == "Started “Mail”"
  })
}

test "a step doesn't start if a retreat is called while the question is open" {
  answer = each("Yes, start it", "Cancel")
  play(() => {
    crew = side_by_side()
    tab = finished_freeze(crew)
    wait(600ms)
    tab.click("Start")
    tab.set_network(:offline)
    crew.lena.send(crew.retreat())
    tab.click(answer)
    tab.set_network(:ok)
    wait(10s)
    expect crew.last_line() == "Called a retreat, with 1 step to undo"
    expect tab.has_text(css("body"), "No forward step can start.") == (answer != "Cancel")
  })
}

test "the question outlasts other work, and goes when its screen hears of a retreat" {
  play(() => {
    crew = side_by_side()
    tab = finished_freeze(crew)
    wait(600ms)
    tab.click("Start")
    crew.bo.send(crew.start("Files"))
    wait(10s)
    expect words(tab, "dialog h2") == ["Start “Mail”?"]
    crew.lena.send(crew.retreat())
    wait(3s)
    expect tab.count(css("dialog")) == 0 and tab.has_text(css("body"), "Stop all forward work")
    expect crew.last_line() == "Called a retreat, with 2 steps to undo"
  })
}

test "a click after Finish undoing asks about the next undo job" {
  play(() => {
    crew = side_by_side()
    crew.get_through(["Freeze"])
    for call in [crew.start("Mail"), crew.retreat(), crew.start_undo("Mail")] {
      crew.lena.send(call)
    }

    wait(30m, jumps: 1)
    tab = crew.open(crew.ann, "board")
    tab.click("Finish undoing")
    wait(1s)
    tab.click("Start undoing")
    expect crew.last_line() == "Finished undoing “Mail”"
    expect words(tab, "dialog h2") == ["Start undoing “Freeze”?"]
    tab.click("Yes, start it")
    expect crew.last_line() == "Started undoing “Freeze”"
  })
}

// ## Any Finish, and any Start

type Way = plainly | suddenly | by_way_of_the_log | with_a_late_reply | with_a_lost_reply

// It's Lena's screen, which has every button.
test "no Start is recorded unasked within 5 seconds of a Finish, and none is asked about later" {
  (is_undoing, way) = (each(false, true), each(Way.all))
  pause = each(600ms, 2s, 4_700ms, 5_100ms)
  play(() => {
    crew = side_by_side()
    crew.get_through(["Freeze"])
    crew.lena.send(crew.start("Files"))
    if is_undoing {
      for call in [crew.retreat(), crew.start_undo("Files")] { crew.lena.send(call) }
    }

    if way is not :suddenly { wait(15m, jumps: 1) }
    (tab, undoing) = (crew.open(crew.lena, "board"), if is_undoing { " undoing" } else { "" })
    if way is :with_a_late_reply { tab.set_network(:late_reply(20s)) }
    if way is :with_a_lost_reply { tab.set_network(:lost_reply(1)) }
    tab.click("Finish{undoing}")
    if way is :suddenly { tab.click("Yes, it's finished") }
    if way is :by_way_of_the_log {
      for label in ["Log", "Board"] { tab.click(label) }
    }

    // The 5 seconds run from when the screen hears that the Finish was accepted.
    title = if is_undoing { "Freeze" } else { "Shares" }
    button = css("article[aria-label={title}] button")
    expect becomes_true(30s, () => tab.is_visible(button))
    wait(pause)
    tab.click(button)
    if pause < 5s {
      expect words(tab, "dialog h2") == ["Start{undoing} “{title}”?"]
      expect crew.last_line() == "Finished{undoing} “Files”"
      tab.click("Yes, start it")
    }

    expect crew.last_line() == "Started{undoing} “{title}”"
  })
}

test "each Finish has 5 seconds of its own, which cover every Start and outlast a No" {
  play(() => {
    crew = side_by_side()
    crew.get_through(["Freeze"])
    crew.lena.send(crew.start("Files"))
    wait(15m, jumps: 1)
    tab = crew.open(crew.lena, "board")
    for label in ["Finish", "Not finished yet", "Finish"] {
      tab.click(label)
      wait(2s)
    }

    for title in ["Mail", "Shares", "Mail"] {
      tab.click(css("article[aria-label={title}] button"))
      expect words(tab, "dialog h2") == ["Start “{title}”?"]
      tab.click("Cancel")
      wait(600ms)
    }

    expect crew.last_line() == "Finished “Files”"
  })
}

test "a Start is asked about while the answer to a Finish is still on its way" {
  play(() => {
    crew = side_by_side()
    crew.get_through(["Freeze"])
    crew.lena.send(crew.start("Files"))
    wait(15m, jumps: 1)
    tab = crew.open(crew.lena, "board")
    tab.set_network(:lost_reply(4))
    tab.click("Finish")
    wait(1s)
    expect crew.last_line() == "Finished “Files”" and tab.is_visible("Finish")
    tab.click("Start")
    expect words(tab, "dialog h2") == ["Start “Mail”?"]
  })
}

test "a Finish that's refused brings no question" {
  play(() => {
    crew = side_by_side()
    crew.ann.send(crew.start("Freeze"))
    wait(30m, jumps: 1)
    tab = crew.open(crew.ann, "board")
    tab.set_network(:late_request(1s))
    tab.click("Finish")
    crew.lena.send(crew.finish("Freeze"))
    wait(3s)
    expect tab.has_text(css("body"), "That has already been finished.")
    tab.click("Start")
    expect crew.last_line() == "Started “Mail”"
  })
}

// ## A Finish in under a tenth of the job's minutes

// Mail takes 30 minutes to undo, and 90 to do.
test "the same person's other screen isn't asked, and an undo job goes by its undo minutes" {
  play(() => {
    crew = side_by_side()
    crew.ann.send(crew.start("Freeze"))
    wait(30m, jumps: 1)
    (one, other) = (crew.open(crew.ann, "board"), crew.open(crew.ann, "board"))
    one.click("Finish")
    wait(2_500ms)
    other.click("Start")
    expect crew.last_line() == "Started “Mail”"

    wait(1m)
    crew.lena.send(crew.retreat())
    wait(5s)
    other.click("Start undoing")
    wait(2m)
    other.click("Finish undoing")
    expect words(other, "dialog h2") == ["Finished already?"]
    other.click("Cancel")
    expect crew.last_line() == "Started undoing “Mail”"
    wait(1m + 2s)
    other.click("Finish undoing")
    expect crew.last_line() == "Finished undoing “Mail”"
  })
}

test "a step with no minutes to undo is still stopped and undone, and its finish isn't asked about" {
  play(() => {
    crew = planned_as([step("Check", "ann", 20, 0)])
    tab = crew.open(crew.ann, "board")
    tab.click("Start")
    expect turning_point(tab) == "Mon 1:00 PM"
    expect tab.is_visible("That's the reopening, less 0m to undo 1 started step.")

    crew.lena.send(crew.retreat())
    wait(5s)
    expect words(tab, ".job .alert")
      == ["“Check” was running when the retreat was called. Stop it now."]
    expect words(tab, ".timeline b") == ["Undo: Check"]
    tab.click("Start undoing")
    wait(1s)
    tab.click("Finish undoing")
    expect tab.count(css("dialog")) == 0 and tab.is_visible("Everything was undone")
  })
}
