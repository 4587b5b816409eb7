// Steps that run side by side. share/examples.tests has the plan of five steps.
import tasks
import test_tabs { css }
import server/scenarios { becomes_true, wait }
import ../share/examples { monday, reopening_at, step }
import ../share/forecast
import ./clock
import ./main { play }
import ./scenes { Crew, planned_as, refusal, side_by_side, words }

with scenarios

// It's 9:35. Files started at 9:30, and Mail has just started.
fn both_running() -> Crew {
  crew = side_by_side()
  crew.ann.send(crew.start("Freeze"))
  expect refusal(crew.bo, crew.start("Files")) == "“Freeze” comes first."
  wait(30m, jumps: 1)
  crew.ann.send(crew.finish("Freeze"))
  crew.bo.send(crew.start("Files"))
  wait(5m, jumps: 1)
  crew.ann.send(crew.start("Mail"))
  crew
}

// It's 10:10, and Shares has followed Files.
fn running_shares() -> Crew {
  crew = both_running()
  wait(35m, jumps: 1)
  crew.bo.send(crew.finish("Files"))
  crew.bo.send(crew.start("Shares"))
  crew
}

test "undo jobs go one at a time, in reverse of the order in which the steps really started" {
  play(() => {
    crew = running_shares()
    wait(30m, jumps: 1)
    crew.bo.send(crew.finish("Shares"))
    expect refusal(crew.ann, crew.start("Switch")) == "“Mail” comes first."
    crew.lena.send(crew.retreat())
    expect crew.undo_titles() == ["Shares", "Mail", "Files", "Freeze"]
    expect refusal(crew.ann, crew.finish("Mail")).contains("Stop this step")
    for call in [crew.start_undo("Shares"), crew.finish_undo("Shares")] {
      expect refusal(crew.ann, crew.start_undo("Mail")) == "“Shares” comes first."
      crew.bo.send(call)
    }

    for title in ["Mail", "Files", "Freeze"] {
      crew.lena.send(crew.start_undo(title))
      crew.lena.send(crew.finish_undo(title))
    }

    expect crew.board().checklist.phase() is :rolled_back
  })
}

test "one owner can run two steps, and finish them in either order" {
  (first, second) = each(("X", "Y"), ("Y", "X"))
  play(() => {
    crew = planned_as(
      [step("X", "ann", 30, 5), step("Y", "ann", 30, 5, waits_for: :no_step)],
      reopening_at(monday(13, 0)),
    )
    for call in [crew.start("Y"), crew.start("X"), crew.finish(first), crew.finish(second)] {
      expect refusal(crew.lena, crew.complete()) == "The steps aren't all finished yet."
      crew.ann.send(call)
    }

    crew.lena.send(crew.complete())
  })
}

// ## Through the page

test "the board shows every ready and running step, the reader's own first" with test_tabs {
  play(() => {
    crew = side_by_side()
    crew.get_through(["Freeze"])
    (anns, bos, lenas) =
      (crew.open(crew.ann, "board"), crew.open(crew.bo, "board"), crew.open(crew.lena, "board"))
    expect words(bos, ".job h2, .job h3")
      == ["Up next · 3 of 5", "Files", "Up next · 2 of 5", "Mail"]
    expect words(bos, ".timing, .my-next") == [
      "Start it by Mon 11:50 AM to keep a full retreat possible.",
      "Start it by Mon 10:50 AM to keep a full retreat possible.",
      "After these, your next job is Shares, at about Mon 9:40 AM.",
    ]

    bos.click("Start")
    expect becomes_true(
      5s,
      () => words(lenas, ".job h3, .job button") == ["Mail", "Start", "Files", "Finish"],
    )
    anns.click("Start")
    wait(5s)
    expect words(anns, ".job h2, .job h3, .job button")
      == ["Running now · 2 of 5", "Mail", "Finish", "Running now · 3 of 5", "Files"]
    expect words(bos, ".job h3, .job button") == ["Files", "Finish", "Mail"]

    lenas.click(css("article[aria-label=Files] button"))
    expect lenas.is_visible("“Files” has taken less than a tenth of its time.")
    lenas.click("Yes, it's finished")
    expect words(lenas, ".job h3, .job button") == ["Mail", "Finish", "Shares", "Start"]
  })
}

test "every running step's owner is told to stop, until its undo job starts" with test_tabs {
  shares_finishes = each(true, false)
  play(() => {
    crew = running_shares()
    wait(if shares_finishes { 35m } else { 10m }, jumps: 1)
    if shares_finishes { crew.bo.send(crew.finish("Shares")) }
    crew.lena.send(crew.retreat())
    (anns, bos) = (crew.open(crew.ann, "board"), crew.open(crew.bo, "board"))
    expect words(anns, ".figure") == [if shares_finishes { "Mon 12:00 PM" } else { "Mon 11:35 AM" }]
    expect words(anns, ".timeline b")
      == ["Undo: Shares", "Undo: Mail", "Undo: Files", "Undo: Freeze"]
    expect words(anns, ".timeline .step-number") == ["4", "2", "3", "1"]

    stop_mail = "“Mail” was running when the retreat was called. Stop it now."
    expect words(anns, ".job .alert")[0] == stop_mail and not anns.is_visible("Start undoing")
    turn = if shares_finishes { "11:00" } else { "10:35" }
    expect words(anns, ".my-next")
      == ["After this, your next job is undoing Mail, at about Mon {turn} AM."]
    told: List<Text> = [
      "“Shares” was running when the retreat was called. Stop it now.",
      "“Mail” was running when the retreat was called. Ann has to stop it now.",
    ]
    expect words(bos, ".job .alert") == told[if shares_finishes { 1 } else { 0 }..]

    bos.click("Start undoing")
    crew.bo.send(crew.finish_undo("Shares"))
    wait(5s)
    expect words(anns, ".job .alert") == [stop_mail]
    anns.click("Start undoing")
    expect words(anns, ".job .alert").is_empty()
  })
}

test "the board forecasts steps that overlap, and names the one that would cross" with test_tabs {
  play(() => {
    crew = side_by_side()
    expect words(crew.open(crew.ann, "board"), ".carrying-on p") == [
      "Mon 11:20 AM",
      "Step 5, “Switch”, would cross it partway through.",
      "The work ends Mon 11:45 AM, 1h 14m before reopening.",
    ]
  })
}
