// Steps that run side by side. share/examples.tests has the plan of five steps.
import tasks
import test_tabs { css }
import server/scenarios { becomes_true, wait }
import ../share/examples { monday, reopening_at, step }
import ../share/forecast
import ./clock
import ./main { play }
import ./scenes { Crew, planned_as, refusal, side_by_side, words }

with scenarios

const held = "This step would cross the turning point, so it needs the lead's go-ahead."
const not_held = "That step isn't waiting for a go-ahead."

// It's 9:35. Files started at 9:30, and Mail has just started.
fn both_running() -> Crew {
  crew = side_by_side()
  crew.ann.send(crew.start("Freeze"))
  expect refusal(crew.bo, crew.start("Files")) == "“Freeze” comes first."
  wait(30m, jumps: 1)
  crew.ann.send(crew.finish("Freeze"))
  crew.bo.send(crew.start("Files"))
  wait(5m, jumps: 1)
  crew.ann.send(crew.start("Mail"))
  crew
}

// It's 10:10, and Shares has followed Files.
fn running_shares() -> Crew {
  crew = both_running()
  wait(35m, jumps: 1)
  crew.bo.send(crew.finish("Files"))
  crew.bo.send(crew.start("Shares"))
  crew
}

test "undo jobs go one at a time, in reverse of the order in which the steps really started" {
  play(() => {
    crew = running_shares()
    wait(30m, jumps: 1)
    crew.bo.send(crew.finish("Shares"))
    expect refusal(crew.ann, crew.start("Switch")) == "“Mail” comes first."
    crew.lena.send(crew.retreat())
    expect crew.undo_titles() == ["Shares", "Mail", "Files", "Freeze"]
    expect refusal(crew.ann, crew.finish("Mail")).contains("Stop this step")
    for call in [crew.start_undo("Shares"), crew.finish_undo("Shares")] {
      expect refusal(crew.ann, crew.start_undo("Mail")) == "“Shares” comes first."
      crew.bo.send(call)
    }

    for title in ["Mail", "Files", "Freeze"] {
      crew.lena.send(crew.start_undo(title))
      crew.lena.send(crew.finish_undo(title))
    }

    expect crew.board().checklist.phase() is :rolled_back
  })
}

test "one owner can run two steps, and finish them in either order" {
  (first, second) = each(("X", "Y"), ("Y", "X"))
  play(() => {
    crew = planned_as(
      [step("X", "ann", 30, 5), step("Y", "ann", 30, 5, waits_for: :no_step)],
      reopening_at(monday(13, 0)),
    )
    for call in [crew.start("Y"), crew.start("X"), crew.finish(first), crew.finish(second)] {
      expect refusal(crew.lena, crew.complete()) == "The steps aren't all finished yet."
      crew.ann.send(call)
    }

    crew.lena.send(crew.complete())
  })
}

// It's 9:05, and Long has been running since 9:00.
fn running_long(minutes_to_undo_short: Int) -> Crew {
  short = step("Short", "bo", 10, minutes_to_undo_short, waits_for: :no_step)

  // A scene's clock is a moment past the minute, so the reopening is too.
  crew = planned_as([step("Long", "ann", 120, 50), short], reopening_at(monday(12, 0) + 10s))
  crew.ann.send(crew.start("Long"))
  wait(5m, jumps: 1)
  crew
}

test "a short step needs the go-ahead because a long one is running" {
  play(() => {
    crew = running_long(20)
    expect refusal(crew.bo, crew.start("Short")) == held
    crew.lena.send(crew.go_ahead("Short"))
    crew.get_through(["Short"])
    expect refusal(crew.lena, crew.complete()) == "The steps aren't all finished yet."
  })
}

test "it needs none if it's quicker to undo, or once the long one has finished early" {
  is_quicker = each(true, false)
  play(() => {
    crew = running_long(if is_quicker { 10 } else { 20 })
    if not is_quicker {
      wait(55m, jumps: 1)
      crew.ann.send(crew.finish("Long"))
    }

    expect refusal(crew.lena, crew.go_ahead("Short")) == not_held
    crew.bo.send(crew.start("Short"))
  })
}

fn either_fits_alone() -> Crew {
  planned_as(
    [step("X", "ann", 60, 40), step("Y", "bo", 60, 40, waits_for: :no_step)],
    reopening_at(monday(11, 0)),
  )
}

test "of two steps that each fit alone and are started together, exactly one starts" {
  play(() => {
    (crew, titles) = (either_fits_alone(), ["X", "Y"])
    (people, racing) = ([crew.ann, crew.bo], titles.map(title => crew.start(title)))
    replies = simulate(only: [], () => tasks.map_index(2, i => people[i].post_call(racing[i])))
    loser = replies.find_where(reply => reply.status() != 200) else never
    expect replies[loser].text_at("message") == held and crew.undo_titles() == [titles[1 - loser]]

    (shown, now) = (crew.board(), crew.lena.send(Server.clock.read()))
    legs = forecast.carrying_on(shown.checklist, shown.details, now)
    expect forecast.crossing(legs, monday(11, 0))?.leg.position == loser
    crew.lena.send(crew.go_ahead(titles[loser]))
  })
}

// Lena is asked about Y, though X is above it.
fn second_is_too_long() -> Crew {
  planned_as(
    [step("X", "ann", 30, 10), step("Y", "bo", 150, 10, waits_for: :no_step)],
    reopening_at(monday(11, 0)),
  )
}

type Next = y_first | x_first | y_waits

test "a go-ahead stands while steps need it, and ends with one that fits or a new choice" {
  next = Next.all[each(0..3)]
  play(() => {
    crew = second_is_too_long()
    expect refusal(crew.lena, crew.go_ahead("X")) == not_held
    crew.lena.send(crew.go_ahead("Y"))
    match next {
      :y_first => {
        crew.bo.send(crew.start("Y"))
        crew.ann.send(crew.start("X"))
      }
      :x_first => {
        crew.ann.send(crew.start("X"))
        expect crew.last_line().ends_with("That ended the go-ahead")
        expect refusal(crew.bo, crew.start("Y")) == held
      }
      :y_waits => {
        _ = crew.lena.send(crew.change("Y", it => it.waits_for = crew.choosing(["X"])))
        expect crew.last_line() == "Changed “Y”: now waits for “X”. That ended the go-ahead"
      }
    }

    expect crew.board().checklist.has_go_ahead == (next is :y_first)
    if next is :x_first { crew.lena.send(crew.go_ahead("Y")) }
  })
}

// ## Through the page

test "the board shows every ready and running step, the reader's own first" with test_tabs {
  play(() => {
    crew = side_by_side()
    crew.get_through(["Freeze"])
    (anns, bos, lenas) =
      (crew.open(crew.ann, "board"), crew.open(crew.bo, "board"), crew.open(crew.lena, "board"))
    expect words(bos, ".job h2, .job h3")
      == ["Up next · 3 of 5", "Files", "Up next · 2 of 5", "Mail"]
    expect words(bos, ".timing, .my-next") == [
      "Start it by Mon 11:50 AM to keep a full retreat possible.",
      "Start it by Mon 10:50 AM to keep a full retreat possible.",
      "After these, your next job is Shares, at about Mon 9:40 AM.",
    ]

    bos.click("Start")
    expect becomes_true(
      5s,
      () => words(lenas, ".job h3, .job button") == ["Mail", "Start", "Files", "Finish"],
    )
    anns.click("Start")
    wait(5s)
    expect words(anns, ".job h2, .job h3, .job button")
      == ["Running now · 2 of 5", "Mail", "Finish", "Running now · 3 of 5", "Files"]
    expect words(bos, ".job h3, .job button") == ["Files", "Finish", "Mail"]

    lenas.click(css("article[aria-label=Files] button"))
    expect lenas.is_visible("“Files” has taken less than a tenth of its time.")
    lenas.click("Yes, it's finished")
    expect words(lenas, ".job h3, .job button") == ["Mail", "Finish", "Shares", "Start"]
  })
}

test "every running step's owner is told to stop, until its undo job starts" with test_tabs {
  shares_finishes = each(true, false)
  play(() => {
    crew = running_shares()
    wait(if shares_finishes { 35m } else { 10m }, jumps: 1)
    if shares_finishes { crew.bo.send(crew.finish("Shares")) }
    crew.lena.send(crew.retreat())
    (anns, bos) = (crew.open(crew.ann, "board"), crew.open(crew.bo, "board"))
    expect words(anns, ".figure") == [if shares_finishes { "Mon 12:00 PM" } else { "Mon 11:35 AM" }]
    expect words(anns, ".timeline b")
      == ["Undo: Shares", "Undo: Mail", "Undo: Files", "Undo: Freeze"]
    expect words(anns, ".timeline .step-number") == ["4", "2", "3", "1"]

    stop_mail = "“Mail” was running when the retreat was called. Stop it now."
    expect words(anns, ".job .alert")[0] == stop_mail and not anns.is_visible("Start undoing")
    turn = if shares_finishes { "11:00" } else { "10:35" }
    expect words(anns, ".my-next")
      == ["After this, your next job is undoing Mail, at about Mon {turn} AM."]
    told: List<Text> = [
      "“Shares” was running when the retreat was called. Stop it now.",
      "“Mail” was running when the retreat was called. Ann has to stop it now.",
    ]
    expect words(bos, ".job .alert") == told[if shares_finishes { 1 } else { 0 }..]

    bos.click("Start undoing")
    crew.bo.send(crew.finish_undo("Shares"))
    wait(5s)
    expect words(anns, ".job .alert") == [stop_mail]
    anns.click("Start undoing")
    expect words(anns, ".job .alert").is_empty()
  })
}

test "the board forecasts steps that overlap, and names the one that would cross" with test_tabs {
  play(() => {
    crew = side_by_side()
    expect words(crew.open(crew.ann, "board"), ".carrying-on p") == [
      "Mon 11:20 AM",
      "Step 5, “Switch”, would cross it partway through.",
      "The work ends Mon 11:45 AM, 1h 14m before reopening.",
    ]
  })
}

test "the board names both steps if another's end counts, and asks the lead" with test_tabs {
  play(() => {
    crew = running_long(20)
    (lenas, bos) = (crew.open(crew.lena, "board"), crew.open(crew.bo, "board"))
    expect words(bos, ".carrying-on p") == [
      "Mon 10:50 AM",
      "Step 2, “Short”, would cross it, with step 1, “Long”, running until Mon 11:00 AM.",
      "The work ends Mon 11:00 AM, 1h before reopening.",
    ]
    expect bos.is_disabled("Start")
      and words(bos, ".timing")[0] == "It's waiting for the lead's go-ahead."
    expect words(lenas, ".lead p") == [
      "Go on, or turn back? After “Short” and “Long”, a retreat would end 10m after reopening.",
      "If you go on, the work would end Mon 11:00 AM, 1h before reopening.",
    ]

    lenas.click("Give the go-ahead")
    expect words(lenas, ".going-on.danger").is_empty()
    lenas.click("Go ahead")
    crew.get_through(["Short"])
    lenas.close()
    bos.close()
    wait(110m, jumps: 1)
    late = crew.open(crew.lena, "board")
    expect words(late, ".verdict") == [
      "Step 2, “Short”, crossed the turning point, with step 1, “Long”, running until Mon 11:00 AM.",
    ]
    expect not late.is_visible("Declare it complete")
  })
}

test "the lead isn't asked while either of two steps fits alone, and then is asked about the other"
    with test_tabs {
  (first, other) = each(("X", "Y"), ("Y", "X"))
  play(() => {
    crew = either_fits_alone()
    tab = crew.open(crew.lena, "board")
    expect words(tab, ".carrying-on p")[..2]
      == ["Mon 9:40 AM", "Step 2, “Y”, would cross it partway through."]
    expect not tab.is_visible("Give the go-ahead")
    tab.click(css("article[aria-label={first}] button"))
    wait(2s)
    expect words(tab, ".crossing b") == [other] and tab.is_disabled("Start")
    expect words(tab, ".lead p")[0].starts_with("Go on, or turn back? After “{other}”, a retreat")
  })
}

test "the lead's card and its dialog warn if going on would miss the reopening" with test_tabs {
  play(() => {
    crew = second_is_too_long()
    tab = crew.open(crew.lena, "board")
    expect words(tab, ".lead p")[0].starts_with("Go on, or turn back? After “Y”, a retreat")
    tab.click("Give the go-ahead")
    warning = "Going on would miss the reopening. If you go on, the work would end"
    expect words(tab, ".going-on.danger")
      == List.filled(2, "{warning} Mon 11:30 AM, 31m after reopening.")
    wait(1m)
    expect words(tab, "dialog .going-on") == ["{warning} Mon 11:31 AM, 32m after reopening."]
    tab.click("Go ahead")
    expect crew.last_line() == "Gave the go-ahead to pass the turning point, from “Y” on"
  })
}
