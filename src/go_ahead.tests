// The lead's go-ahead: when a Start needs it, how the lead is asked, and what ends it.
import tasks
import test_tabs { css }
import server/scenarios { becomes_true, wait }
import ../share/details { Details }
import ../share/examples { merger, monday, reopening_at, step }
import ../share/forecast
import ./account { signed_in }
import ./clock
import ./decisions
import ./log
import ./main { play }
import ./people { invited }
import ./plan
import ./scenes { Crew, planned, planned_as, refusal, words }
import ./team

with scenarios

const held = "This step would cross the turning point, so it needs the lead's go-ahead."
const not_held = "That step isn't waiting for a go-ahead."

// Freeze and its undoing take 70 minutes of the 60 that there are.
fn held_at_freeze() -> Crew {
  planned_as([step("Freeze", "ann", 40, 30)], reopening_at(monday(10, 0)))
}

// Switch takes 75 minutes and leaves 100 to undo, so it fits only if it starts by 10:05.
fn held_at_switch() -> Crew {
  crew = planned()
  crew.get_through(["Freeze", "Copy"])
  wait(64m)
  expect refusal(crew.lena, crew.go_ahead("Switch")) == not_held
  wait(1m)
  expect refusal(crew.ann, crew.start("Switch")) == held
  crew
}

// It's 9:05, and Long has been running since 9:00.
fn running_long(minutes_to_undo_short: Int) -> Crew {
  short = step("Short", "bo", 10, minutes_to_undo_short, waits_for: :no_step)

  // A scene's clock is a moment past the minute, so the reopening is too.
  crew = planned_as([step("Long", "ann", 120, 50), short], reopening_at(monday(12, 0) + 10s))
  crew.ann.send(crew.start("Long"))
  wait(5m, jumps: 1)
  crew
}

fn either_fits_alone() -> Crew {
  planned_as(
    [step("X", "ann", 60, 40), step("Y", "bo", 60, 40, waits_for: :no_step)],
    reopening_at(monday(11, 0)),
  )
}

// Lena is asked about Y, though X is above it.
fn second_is_too_long() -> Crew {
  planned_as(
    [step("X", "ann", 30, 10), step("Y", "bo", 150, 10, waits_for: :no_step)],
    reopening_at(monday(11, 0)),
  )
}

// ## When a Start needs it

test "the crossing step waits for the lead's go-ahead, which covers the rest" {
  play(() => {
    crew = held_at_switch()
    expect refusal(crew.lena, crew.start("Switch")) == held
    expect crew.ann.send(crew.go_ahead("Switch")) fails e and e.kind is :forbidden
    expect refusal(crew.lena, crew.go_ahead("Check")) == not_held
    crew.lena.send(crew.go_ahead("Switch"))
    crew.ann.send(crew.start("Switch"))
    wait(75m)
    crew.ann.send(crew.finish("Switch"))
    crew.bo.send(crew.start("Check"))
  })
}

test "a short step needs the go-ahead because a long one is running" {
  play(() => {
    crew = running_long(20)
    expect refusal(crew.bo, crew.start("Short")) == held
    crew.lena.send(crew.go_ahead("Short"))
    crew.get_through(["Short"])
    expect refusal(crew.lena, crew.complete()) == "The steps aren't all finished yet."
  })
}

test "it needs none if it's quicker to undo, or once the long one has finished early" {
  is_quicker = each(true, false)
  play(() => {
    crew = running_long(if is_quicker { 10 } else { 20 })
    if not is_quicker {
      wait(55m, jumps: 1)
      crew.ann.send(crew.finish("Long"))
    }

    expect refusal(crew.lena, crew.go_ahead("Short")) == not_held
    crew.bo.send(crew.start("Short"))
  })
}

test "of two steps that each fit alone and are started together, exactly one starts" {
  play(() => {
    (crew, titles) = (either_fits_alone(), ["X", "Y"])
    (people, racing) = ([crew.ann, crew.bo], titles.map(title => crew.start(title)))
    replies = simulate(only: [], () => tasks.map_index(2, i => people[i].post_call(racing[i])))
    loser = replies.find_where(reply => reply.status() != 200) else never
    expect replies[loser].text_at("message") == held and crew.undo_titles() == [titles[1 - loser]]

    (shown, now) = (crew.board(), crew.lena.send(Server.clock.read()))
    legs = forecast.carrying_on(shown.checklist, shown.details, now)
    expect forecast.crossing(legs, monday(11, 0))?.leg.position == loser
    crew.lena.send(crew.go_ahead(titles[loser]))
  })
}

// ## Asking the lead

test "the lead gives the go-ahead, and at the end declares it complete" with test_tabs {
  play(() => {
    crew = held_at_switch()
    (lenas, anns) = (crew.open(crew.lena, "board"), crew.open(crew.ann, "board"))
    expect anns.is_disabled("Start") and not anns.is_visible("Give the go-ahead")
    expect anns.has_text(css(".lead"), "After “Switch”, a retreat would end 1m after reopening.")
    lenas.click("Give the go-ahead")
    lenas.click("Go ahead")
    expect becomes_true(5s, () => anns.is_enabled("Start"))

    crew.get_through(["Switch", "Check"])
    wait(5s)
    lenas.click("Declare it complete")
    lenas.click("It's complete")
    expect lenas.is_visible("North and South were on one system 2h 54m before reopening.")
  })
}

test "the board names both steps if another's end counts, and asks the lead" with test_tabs {
  play(() => {
    crew = running_long(20)
    (lenas, bos) = (crew.open(crew.lena, "board"), crew.open(crew.bo, "board"))
    expect words(bos, ".carrying-on p") == [
      "Mon 10:50 AM",
      "Step 2, “Short”, would cross it, with step 1, “Long”, running until Mon 11:00 AM.",
      "The work ends Mon 11:00 AM, 1h before reopening.",
    ]
    expect bos.is_disabled("Start")
      and words(bos, ".timing")[0] == "It's waiting for the lead's go-ahead."
    expect words(lenas, ".lead p") == [
      "Go on, or turn back? After “Short” and “Long”, a retreat would end 10m after reopening.",
      "If you go on, the work would end Mon 11:00 AM, 1h before reopening.",
    ]

    lenas.click("Give the go-ahead")
    expect words(lenas, ".going-on.danger").is_empty()
    lenas.click("Go ahead")
    crew.get_through(["Short"])
    lenas.close()
    bos.close()
    wait(110m, jumps: 1)
    late = crew.open(crew.lena, "board")
    expect words(late, ".verdict") == [
      "Step 2, “Short”, crossed the turning point, with step 1, “Long”, running until Mon 11:00 AM.",
    ]
    expect not late.is_visible("Declare it complete")
  })
}

test "the lead isn't asked while either of two steps fits alone, and then is asked about the other"
    with test_tabs {
  (first, other) = each(("X", "Y"), ("Y", "X"))
  play(() => {
    crew = either_fits_alone()
    tab = crew.open(crew.lena, "board")
    expect words(tab, ".carrying-on p")[..2]
      == ["Mon 9:40 AM", "Step 2, “Y”, would cross it partway through."]
    expect not tab.is_visible("Give the go-ahead")
    tab.click(css("article[aria-label={first}] button"))
    wait(2s)
    expect words(tab, ".crossing b") == [other] and tab.is_disabled("Start")
    expect words(tab, ".lead p")[0].starts_with("Go on, or turn back? After “{other}”, a retreat")
  })
}

test "the lead's card and its dialog warn if going on would miss the reopening" with test_tabs {
  play(() => {
    crew = second_is_too_long()
    tab = crew.open(crew.lena, "board")
    expect words(tab, ".lead p")[0].starts_with("Go on, or turn back? After “Y”, a retreat")
    tab.click("Give the go-ahead")
    warning = "Going on would miss the reopening. If you go on, the work would end"
    expect words(tab, ".going-on.danger")
      == List.filled(2, "{warning} Mon 11:30 AM, 31m after reopening.")
    wait(1m)
    expect words(tab, "dialog .going-on") == ["{warning} Mon 11:31 AM, 32m after reopening."]
    tab.click("Go ahead")
    expect crew.last_line() == "Gave the go-ahead to pass the turning point, from “Y” on"
  })
}

// ## An answer from an old screen

// Freeze and its undoing take 40 minutes, so it needs a go-ahead by a minute or two.
test "the lead's go-ahead isn't taken for a step that changed while they were asked"
    with test_tabs {
  play(() => {
    crew = planned(Details { ..merger(), reopens_at: monday(9, 39) })
    tab = crew.open(crew.lena, "board")
    tab.click("Give the go-ahead")
    _ = crew.ann.send(crew.change("Freeze", it => {
      it.title = "Wipe"
      it.undo_minutes = 9_000
    }))

    wait(3s)
    expect tab.has_text(css("dialog"), "“Freeze” and every other step that's left")
    tab.click("Go ahead")
    expect not crew.board().checklist.has_go_ahead

    // Having seen the change, they can give it.
    tab.click("Give the go-ahead")
    expect tab.has_text(css("dialog"), "“Wipe” and every other step that's left")
    tab.click("Go ahead")
    expect crew.last_line() == "Gave the go-ahead to pass the turning point, from “Wipe” on"
  })
}

test "the lead's answer isn't taken for a plan that gained a step while they were asked"
    with test_tabs {
  play(() => {
    crew = held_at_freeze()
    tab = crew.open(crew.lena, "board")
    tab.click("Give the go-ahead")
    crew.ann.send(crew.add(step("Wipe", "ann", 1, 9_000)))
    wait(3s)
    tab.click("Go ahead")
    expect not crew.board().checklist.has_go_ahead

    tab.click("Give the go-ahead")
    expect words(tab, "dialog p")[0].ends_with(
      "The go-ahead ends if any step, the start, the reopening or the lead changes, or if a step starts that fits without it."
    )
    tab.click("Go ahead")
    expect crew.board().checklist.has_go_ahead
  })
}

test "an answer from before a new plan, time or lead is refused, even if that was changed back" {
  change = each(0..3)
  play(() => {
    (max, max_id) = invited("Max", :lead)
    crew =
      planned_as([step("A", "ann", 40, 30), step("B", "ann", 1, 1)], reopening_at(monday(10, 0)))
    crew.lena.send(Server.team.place(crew.id, max_id, :second))
    stale = crew.go_ahead("A")
    match change {
      0 => crew.ann.send(crew.remove("B"))
      1 => _ = crew.lena.send(crew.change_details(it => it.reopens_at = monday(9, 30)))
      else => {
        crew.lena.send(Server.team.hand_over(crew.id, max_id))
        max.send(Server.team.hand_over(crew.id, crew.lena_id))
      }
    }

    expect crew.lena.send(stale) fails e and e.code == "changed_elsewhere"
    crew.lena.send(crew.go_ahead("A"))
  })
}

test "whichever of a go-ahead and a new step comes first, the go-ahead doesn't stand" {
  play(() => {
    crew = held_at_freeze()
    people = [crew.lena, crew.ann]
    racing = [crew.go_ahead("Freeze"), Server.plan.add(crew.id, crew.step("Freeze").details)]
    replies = simulate(only: [], () => tasks.map_index(2, i => people[i].post_call(racing[i])))
    expect replies[1].status() == 200 and refusal(crew.ann, crew.start("Freeze")) == held
  })
}

// ## What ends it, and what leaves it standing

test "a go-ahead can be withdrawn, and counts for nothing after a retreat" {
  play(() => {
    crew = held_at_switch()
    crew.lena.send(crew.go_ahead("Switch"))
    expect crew.ann.send(Server.decisions.withdraw_go_ahead(crew.id)) fails e
      and e.kind is :forbidden
    crew.lena.send(Server.decisions.withdraw_go_ahead(crew.id))
    expect refusal(crew.ann, crew.start("Switch")) == held

    crew.lena.send(crew.go_ahead("Switch"))
    crew.lena.send(crew.retreat())
    expect refusal(crew.ann, crew.start("Switch")).starts_with("The lead has called a retreat.")
  })
}

test "the lead withdraws the go-ahead, and Start goes off again" with test_tabs {
  play(() => {
    crew = held_at_switch()
    crew.lena.send(crew.go_ahead("Switch"))
    (lenas, anns) = (crew.open(crew.lena, "board"), crew.open(crew.ann, "board"))
    expect words(anns, ".timing") == ["The lead has given the go-ahead."]
    expect anns.is_enabled("Start") and not anns.is_visible("Withdraw the go-ahead")
    lenas.click("Withdraw the go-ahead")
    expect becomes_true(5s, () => anns.is_disabled("Start"))
    expect words(anns, ".timing") == ["It's waiting for the lead's go-ahead."]
    expect crew.last_line() == "Withdrew the go-ahead"
  })
}

test "a go-ahead for one step doesn't let through the step that it's rewritten as" with test_tabs {
  play(() => {
    crew = held_at_freeze()
    crew.lena.send(crew.go_ahead("Freeze"))
    _ = crew.ann.send(crew.change("Freeze", it => {
      it.title = "Wipe"
      it.undo_minutes = 9_000
    }))

    expect refusal(crew.ann, crew.start("Wipe")) == held
    expect crew.lines()[0].text
      == "Changed “Freeze”: renamed to “Wipe”, minutes to undo from 30 to 9000. That ended the go-ahead"
    expect words(crew.open(crew.lena, "board"), ".lead p")[0]
      .starts_with("Go on, or turn back? After “Wipe”")
  })
}

// Lena gives the go-ahead for B at 9:10, while A is running. B starts as soon as A has finished.
fn running_b(minutes_for_a: Int) -> Crew {
  crew = planned_as(
    [step("A", "ann", 60, 30), step("B", "ann", 65, 30), step("C", "ann", 10, 300)],
    reopening_at(monday(12, 0)),
  )
  crew.ann.send(crew.start("A"))
  wait(10m, jumps: 1)
  crew.lena.send(crew.go_ahead("B"))
  wait(1m * (minutes_for_a - 10), jumps: 1)
  crew.ann.send(crew.finish("A"))
  crew.ann.send(crew.start("B"))
  crew
}

fn finish_b(crew: Crew) {
  wait(65m, jumps: 1)
  crew.ann.send(crew.finish("B"))
}

test "a step that fits after all ends the go-ahead, so the lead is asked again" {
  play(() => {
    crew = running_b(30)
    expect crew.last_line()
      == "Started “B”, which leaves time for a full retreat. That ended the go-ahead"
    finish_b(crew)
    expect refusal(crew.ann, crew.start("C")) == held
    crew.lena.send(crew.go_ahead("C"))
    crew.ann.send(crew.start("C"))
  })
}

type Next = y_first | x_first | y_waits

test "a go-ahead stands while steps need it, and ends with one that fits or a new choice" {
  next = Next.all[each(0..3)]
  play(() => {
    crew = second_is_too_long()
    expect refusal(crew.lena, crew.go_ahead("X")) == not_held
    crew.lena.send(crew.go_ahead("Y"))
    match next {
      :y_first => {
        crew.bo.send(crew.start("Y"))
        crew.ann.send(crew.start("X"))
      }
      :x_first => {
        crew.ann.send(crew.start("X"))
        expect crew.last_line().ends_with("That ended the go-ahead")
        expect refusal(crew.bo, crew.start("Y")) == held
      }
      :y_waits => {
        _ = crew.lena.send(crew.change("Y", it => it.waits_for = crew.choosing(["X"])))
        expect crew.last_line() == "Changed “Y”: now waits for “X”. That ended the go-ahead"
      }
    }

    expect crew.board().checklist.has_go_ahead == (next is :y_first)
    if next is :x_first { crew.lena.send(crew.go_ahead("Y")) }
  })
}

test "a new reopening ends the go-ahead, and the log says so" {
  play(() => {
    crew = planned()
    crew.get_through(["Freeze", "Copy"])
    wait(2h)
    crew.lena.send(crew.go_ahead("Switch"))
    _ = crew.lena.send(crew.change_details(it => it.reopens_at = monday(13, 5)))
    expect crew.last_line() == "Changed the details: reopening 5m later. That ended the go-ahead"
    expect refusal(crew.ann, crew.start("Switch")) == held
  })
}

test "a new name leaves the go-ahead alone, and an earlier start can make it needless" {
  play(() => {
    crew = planned(Details { ..merger(), starts_at: monday(12, 30) })
    crew.lena.send(crew.go_ahead("Freeze"))
    _ = crew.lena.send(crew.change_details(it => it.name = "Other"))
    expect crew.board().checklist.has_go_ahead
    _ = crew.lena.send(crew.change_details(it => it = merger()))
    crew.ann.send(crew.start("Freeze"))
  })
}

type Meanwhile = nothing_else | handing_on | new_instructions

test "a go-ahead outlasts notes, names and newcomers, but not a new lead or new instructions" {
  meanwhile = Meanwhile.all[each(0..3)]
  play(() => {
    (max, max_id) = invited("Max", :lead)
    crew = running_b(60)
    crew.ann.send(Server.log.post(crew.id, "B is going well."))
    _ = crew.lena.send(crew.change_details(it => {
      it.name = "Mail"
      it.second_department = "West"
    }))

    crew.lena.send(Server.team.remove(crew.id, crew.bo_id))
    for id in [crew.bo_id, max_id] { crew.lena.send(Server.team.place(crew.id, id, :second)) }
    _ = crew.lena.send(crew.change("C", _ => {}))
    crew.lena.send(Server.plan.move(crew.id, crew.step("C").id, none))
    crew.lena.send(Server.team.hand_over(crew.id, crew.lena_id))
    match meanwhile {
      :nothing_else => {}
      :handing_on => crew.lena.send(Server.team.hand_over(crew.id, max_id))
      :new_instructions => _ = crew.lena.send(crew.change("C", it => it.how_to_do = "Carefully."))
    }

    expect crew.last_line().ends_with("That ended the go-ahead") == (meanwhile is not :nothing_else)
    finish_b(crew)
    if meanwhile is not :nothing_else {
      expect refusal(crew.ann, crew.start("C")) == held
      (if meanwhile is :handing_on { max } else { crew.lena }).send(crew.go_ahead("C"))
    }

    crew.ann.send(crew.start("C"))
  })
}

test "a go-ahead outlasts its lead's being demoted or disabled" {
  is_demoted = each(true, false)
  play(() => {
    (crew, admin) = (held_at_freeze(), signed_in("admin"))
    starting = crew.start("Freeze")
    crew.lena.send(crew.go_ahead("Freeze"))
    if is_demoted {
      admin.send(Server.people.set_role(crew.lena_id, :engineer))
    } else {
      admin.send(Server.people.set_disabled(crew.lena_id, true))
    }

    crew.ann.send(starting)
  })
}

test "the lead can be handed on after a changeover that ended with a go-ahead" {
  play(() => {
    ((_, max_id), crew) = (invited("Max", :lead), held_at_freeze())
    crew.lena.send(crew.go_ahead("Freeze"))
    crew.get_through(["Freeze"])
    crew.lena.send(crew.complete())
    crew.lena.send(Server.team.place(crew.id, max_id, :second))
    crew.lena.send(Server.team.hand_over(crew.id, max_id))
    expect crew.last_line() == "Handed the lead to Max"
  })
}
