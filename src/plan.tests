import tasks
import test_tabs { css }
import server/scenarios { becomes_true, wait }
import ../share/examples { four_steps, merger, step }
import ./account { joined, signed_in }
import ./changeovers
import ./main { play }
import ./scenes { Crew, gathered, planned, refusal, side_by_side, words }
import ./team

with scenarios

test "a step moves up, down or to the end" {
  play(() => {
    crew = planned()
    (freeze, check) = (crew.step("Freeze").id, crew.step("Check").id)
    crew.bo.send(Server.plan.move(crew.id, freeze, check))
    expect crew.titles() == ["Copy", "Switch", "Freeze", "Check"]
    crew.bo.send(Server.plan.move(crew.id, check, crew.step("Copy").id))
    crew.bo.send(Server.plan.move(crew.id, check, check))
    expect crew.titles() == ["Check", "Copy", "Switch", "Freeze"]
    crew.bo.send(Server.plan.move(crew.id, check, none))
    expect crew.titles() == ["Copy", "Switch", "Freeze", "Check"]
  })
}

test "a step that has changed isn't overwritten or removed from an old screen" {
  play(() => {
    crew = planned()
    seen = crew.step("Copy")
    _ = crew.bo.send(crew.change_seen(seen, it => it.undo_minutes = 90))
    expect crew.last_line() == "Changed “Copy”: minutes to undo from 40 to 90"

    expect crew.ann.send(crew.change_seen(seen, it => it.undo_minutes = 5)) fails e
      and e.code == "changed_elsewhere"
    expect crew.ann.send(Server.plan.remove(crew.id, Seen.of(seen))) fails e
      and e.code == "changed_elsewhere"
    crew.ann.send(crew.remove("Copy"))
    expect crew.bo.send(Server.plan.move(crew.id, seen.id, none)) fails e
      and e.message == "That step has been removed from the plan."
  })
}

test "steps that people add at the same time are all kept" {
  play(() => {
    crew = gathered()
    steps = four_steps()
    people = [crew.ann, crew.bo, crew.lena, crew.ann]
    _ = tasks.map_index(4, i => people[i].post_call(crew.add(steps[i])))
    expect crew.titles().sorted() == ["Check", "Copy", "Freeze", "Switch"]
  })
}

test "every step's owner is on the team" {
  play(() => {
    crew = planned()
    expect crew.ann.send(crew.add(step("Freeze", "nobody", 30, 10))) fails e
      and e.message == "Choose an owner who is on the team."
    expect crew.lena.send(Server.team.remove(crew.id, crew.bo_id)) fails e
      and e.message.starts_with("Bo owns “Copy”")
  })
}

test "only the team writes the plan" {
  play(() => {
    crew = planned()
    adding = Server.plan.add(crew.id, crew.step("Copy").details)
    expect signed_in("admin").send(adding) fails e and e.kind is :forbidden
    expect joined("mal").send(adding) fails e and e.kind is :not_found
  })
}

test "once work has begun only the lead changes the plan, and never what has started" {
  play(() => {
    crew = planned()
    crew.ann.send(crew.start("Freeze"))
    (id, freeze, check) = (crew.id, crew.step("Freeze"), crew.step("Check"))
    renaming = crew.change("Freeze", it => it.title = "Thaw")
    expect crew.ann.send(renaming) fails e and e.kind is :forbidden
    for call in [
      Server.plan.add(id, check.details),
      Server.plan.remove(id, Seen.of(check)),
      Server.plan.move(id, check.id, none),
    ] {
      expect refusal(crew.bo, call) == "Work has begun, so only the lead can change the plan."
    }

    expect refusal(crew.lena, renaming) == "This step has started, so it has to stay “Freeze”."
    for call in [
      Server.plan.remove(id, Seen.of(freeze)),
      Server.plan.move(id, freeze.id, none),
      Server.plan.move(id, check.id, freeze.id),
    ] {
      expect refusal(crew.lena, call) == "“Freeze” has started, so it keeps its place in the list."
    }

    crew.lena.send(Server.plan.move(id, check.id, crew.step("Copy").id))
    expect crew.titles() == ["Freeze", "Check", "Copy", "Switch"]
  })
}

test "a plan holds 300 steps and no more" {
  set_time_limit(2m)
  play(() => {
    crew = gathered()
    adding = crew.add(step("Freeze", "ann", 30, 10))
    for _ in 0..300 { crew.ann.send(adding) }
    expect crew.ann.send(adding) fails e and e.message.contains("up to 300 steps")
  })
}

// ## What a step waits for

test "a chosen step stays in the list, above the one that chose it" {
  play(() => {
    crew = side_by_side()
    for call in [
      crew.remove("Files"),
      crew.move("Files", "Switch"),
    ] {
      expect refusal(crew.ann, call) == "“Shares” waits for “Files”, so that has to stay above it."
    }

    expect refusal(crew.ann, crew.move("Shares", "Files"))
      == "“Shares” waits for “Files”, so it can't go that high."
    _ = crew.ann.send(crew.change("Shares", it => it.waits_for = :no_step))
    expect crew.last_line() == "Changed “Shares”: now waits for no other step"
    crew.ann.send(crew.remove("Files"))
  })
}

test "a step can't wait for itself, for one below it, or for one of another changeover" {
  play(() => {
    crew = side_by_side()
    other = Crew { ..crew, id: crew.lena.send(Server.changeovers.create(merger())) }
    crew.lena.send(other.add(step("Freeze", "lena", 30, 10)))
    not_above = "A step can only wait for steps that are above it in this plan."
    for choice in [
      crew.choosing(["Mail"]),
      crew.choosing(["Freeze", "Shares"]),
      other.choosing(["Freeze"]),
    ] {
      expect refusal(crew.lena, crew.change("Mail", it => it.waits_for = choice)) == not_above
    }

    added = StepDetails { ..crew.step("Mail").details, waits_for: other.choosing(["Freeze"]) }
    expect refusal(crew.lena, Server.plan.add(crew.id, added)) == not_above
  })
}

test "if a step is chosen just as it's removed, only one of the two is saved" {
  play(() => {
    crew = side_by_side()
    choosing = crew.change("Files", it => it.waits_for = crew.choosing(["Mail"]))
    removing = crew.remove("Mail")
    replies = simulate(only: [], () => tasks.map_index(2, i => {
      if i == 0 { crew.ann.post_call(choosing) } else { crew.bo.post_call(removing) }
    }))

    expect replies.map(reply => reply.status()).sorted() == [200, 400]
  })
}

test "the log says what a step now waits for" {
  play(() => {
    crew = side_by_side()
    for (choice, said) in [
      (crew.choosing(["Files", "Mail"]), "“Mail” and “Files”"),
      (crew.choosing(["Freeze", "Mail", "Shares"]), "“Freeze”, “Mail” and “Shares”"),
      (crew.choosing(["Freeze", "Mail", "Files", "Shares"]), "steps 1, 2, 3 and 4"),
      (:all_above, "every step above"),
    ] {
      _ = crew.bo.send(crew.change("Switch", it => it.waits_for = choice))
      expect crew.last_line() == "Changed “Switch”: now waits for {said}"
    }
  })
}

test "a copy has the same choices, among its own steps" {
  play(() => {
    crew = side_by_side()
    crew.get_through(["Freeze", "Files"])
    again = Crew { ..crew, id: crew.lena.send(Server.changeovers.create_from(crew.id, merger())) }
    expect again.board().checklist.steps.map(it => it.details.waits_for) == [
      :all_above,
      again.choosing(["Freeze"]),
      again.choosing(["Freeze"]),
      again.choosing(["Files"]),
      :all_above,
    ]
    expect refusal(crew.bo, again.start("Shares")) == "“Files” comes first."
  })
}

test "a started step keeps its choice, and others can only move down past it" {
  play(() => {
    crew = side_by_side()
    crew.get_through(["Freeze"])
    crew.bo.send(crew.start("Files"))
    expect refusal(crew.lena, crew.change("Files", it => it.waits_for = :no_step))
      == "This step has started, so what it waits for can't be changed."
    expect crew.ann.send(crew.change("Mail", it => it.waits_for = :no_step)) fails e
      and e.kind is :forbidden
    for call in [
      crew.move("Switch", "Mail"), crew.move("Switch", "Files"), crew.move("Files", "Mail"),
    ] {
      expect refusal(crew.lena, call) == "“Files” has started, so it keeps its place in the list."
    }

    crew.lena.send(crew.move("Mail", "Switch"))
    expect crew.titles() == ["Freeze", "Files", "Shares", "Mail", "Switch"]
    expect crew.undo_titles() == ["Files", "Freeze"]
    crew.bo.send(crew.finish("Files"))
  })
}

// ## Through the page

test "an engineer adds a step, once its minutes make sense" with test_tabs {
  play(() => {
    crew = gathered()
    tab = crew.open(crew.ann, "plan")
    expect tab.has_text(css(".empty"), "There are no steps yet.")
    tab.type("What has to be done", "Freeze")
    tab.type("Owner", "Bo (South)")
    tab.type("Minutes to do", "0")
    tab.type("Minutes to undo", "70")
    tab.click("Add step")
    expect tab.is_visible("Enter from 1 to 10,080 minutes.")
    tab.type("Minutes to do", "45")
    tab.click("Add step")
    expect words(tab, ".plan b, .plan .owner, .minutes")
      == ["Freeze", "Bo · South", "45m to do", "1h 10m to undo"]
    expect tab.value("What has to be done") == ""
  })
}

test "the totals and the crossing step follow each change to the plan" with test_tabs {
  play(() => {
    crew = planned()
    (tab, crossing) = (crew.open(crew.ann, "plan"), ".plan-row:has(.badge.warning) b")
    wait(2s)
    expect words(tab, ".stats dd")
      == ["4", "3h 05m", "1h 45m", "Mon 12:05 PM", "54m before reopening"]
    expect words(tab, crossing) == ["Switch"]

    tab.click("Edit Copy")
    tab.type("Minutes to undo", "150")
    tab.click("Save")
    expect words(tab, ".stats dd")[2] == "3h 35m" and words(tab, crossing) == ["Copy"]

    tab.click("Remove Copy")
    tab.click("Remove")
    expect words(tab, ".stats dd")[..4] == ["3", "2h 05m", "1h 05m", "Mon 11:05 AM"]
    expect words(tab, crossing).is_empty()
  })
}

test "a step is changed in every way at once, moved and removed, and the log says so"
    with test_tabs {
  play(() => {
    crew = side_by_side()
    _ = crew.ann.send(crew.change("Shares", it => {
      it.title = "Drives"
      it.owner_id = crew.ann_id
      it.do_minutes = 45
      it.undo_minutes = 0
      it.how_to_undo = "Unmap them."
      it.waits_for = :no_step
    }))

    expect crew.last_line()
      == "Changed “Shares”: renamed to “Drives”, given to Ann, minutes to do from 30 to 45, minutes to undo from 15 to 0, new instructions, now waits for no other step"
    crew.ann.send(crew.move("Drives", "Freeze"))
    expect crew.last_line() == "Moved “Drives” to be step 1"
    expect words(crew.open(crew.ann, "plan"), ".stats > div > *")[2..6]
      == ["To do everything", "3h 30m", "To undo everything", "1h 25m"]
    crew.ann.send(crew.remove("Drives"))
    expect crew.last_line() == "Removed “Drives”"
  })
}

test "a step is moved with the keys, and a teammate's screen follows" with test_tabs {
  play(() => {
    crew = planned()
    (anns, bos) = (crew.open(crew.ann, "plan"), crew.open(crew.bo, "plan"))
    anns.press_in("Move Freeze", "space")
    anns.press("down")
    anns.press("space")
    expect becomes_true(5s, () => words(bos, ".plan b") == ["Copy", "Freeze", "Switch", "Check"])
    expect words(anns, ".plan .step-number") == ["1", "2", "3", "4"]
  })
}

test "what's typed as how to do and how to undo is shown as that on the board" with test_tabs {
  play(() => {
    crew = planned()
    tab = crew.open(crew.ann, "plan")
    tab.click("Edit Freeze")
    tab.type("How to do it", "Lock it.")
    tab.type("How to undo it", "Unlock it.")
    tab.click("Save")
    tab.click("Board")
    tab.click(css(".timeline li:first-child summary"))
    expect words(tab, ".timeline li:first-child details p")[..2]
      == ["30m to do. Lock it.", "10m to undo. Unlock it."]
  })
}

test "once work has begun, an engineer sees what has started and whose call it is" with test_tabs {
  play(() => {
    crew = planned()
    crew.ann.send(crew.start("Freeze"))
    tab = crew.open(crew.ann, "plan")
    expect words(tab, ".plan-row:has(.badge:not(.warning)) b") == ["Freeze"]
    expect tab.count(css(".plan button")) == 0
    tab.click("Board")
    expect words(tab, ".lead h2") == ["Lena's call"]
    expect tab.attribute(css(".timeline .step-number.running"), "aria-label") == "Step 1, running"
  })
}

test "the expected finish is marked just when it's after the reopening" with test_tabs {
  play(() => {
    crew = planned()
    tab = crew.open(crew.ann, "plan")
    expect words(tab, ".stats .danger").is_empty()
    tab.close()
    wait(1h)
    expect words(crew.open(crew.bo, "plan"), ".stats .danger") == ["6m after reopening"]
  })
}

test "the plan shows what each step waits for, and its total allows for overlaps" with test_tabs {
  play(() => {
    crew = side_by_side()
    tab = crew.open(crew.ann, "plan")
    expect words(tab, ".stats dd")[..4] == ["5", "2h 45m", "1h 40m", "Mon 11:45 AM"]
    expect words(tab, ".waits") == [
      "Waits for “Freeze”",
      "Waits for “Freeze”",
      "Waits for “Files”",
      "Waits for every step above",
    ]

    tab.click("Edit Switch")
    tab.type("Waits for", "Only chosen steps")
    tab.click("Save")
    expect tab.has_text(css("dialog"), "Choose at least one step.")
    for title in ["Shares", "Freeze"] {
      tab.type("Chosen steps", title)
      tab.click(css("[role=option]"))
    }

    tab.click("Save")
    expect words(tab, ".waits")[3] == "Waits for “Freeze” and “Shares”"
    expect words(tab, ".stats dd")[1] == "2h 25m"

    tab.click("Edit Mail")
    expect words(tab, "dialog .chip") == ["1. Freeze ×"]
    tab.type("Waits for", "No other step")
    tab.click("Save")
    expect words(tab, ".waits")[0] == "Waits for no other step"
  })
}

test "a new step can be given a choice, and the next starts afresh" with test_tabs {
  play(() => {
    crew = side_by_side()
    tab = crew.open(crew.ann, "plan")
    tab.type("What has to be done", "Printers")
    tab.type("Owner", "Bo (South)")
    tab.type("Minutes to do", "5")
    tab.type("Minutes to undo", "5")
    tab.type("Waits for", "Only chosen steps")
    tab.type("Chosen steps", "mail")
    tab.click(css("[role=option]"))
    tab.click("Add step")
    expect crew.step("Printers").details.waits_for == crew.choosing(["Mail"])
    expect tab.value("Waits for") == "all_above"
  })
}

test "a choice of a step that's removed meanwhile is refused, and can be taken off" with test_tabs {
  play(() => {
    crew = side_by_side()
    tab = crew.open(crew.ann, "plan")
    tab.click("Edit Shares")
    tab.type("Chosen steps", "mail")
    tab.click(css("[role=option]"))
    crew.bo.send(crew.remove("Mail"))
    wait(3s)
    tab.click("Save")
    expect tab.has_text(css("dialog"), "A step can only wait for steps that are above it")
    tab.click(css(".chip:nth-of-type(2) .chip-remove"))
    tab.click("Save")
    expect tab.count(css("dialog")) == 0 and words(tab, ".waits")[1] == "Waits for “Files”"
  })
}

test "the plan tells finished steps from running ones, and a step moves down past those"
    with test_tabs {
  play(() => {
    crew = side_by_side()
    crew.get_through(["Freeze"])
    crew.bo.send(crew.start("Files"))
    (tab, marked) = (crew.open(crew.lena, "plan"), ".step-name p:has(.badge:not(.warning)) > *")
    expect words(tab, marked) == ["Freeze", "Finished", "Files", "Running"]
    expect tab.is_visible("Remove Mail") and not tab.is_visible("Remove Files")
    tab.click("Edit Files")
    expect tab.is_disabled("Waits for")
    tab.click("Cancel")

    for title in ["Files", "Mail"] {
      tab.press_in("Move {title}", "space")
      tab.press("down")
      tab.press("space")
      wait(2s)
      if title == "Files" {
        expect tab.has_text(css("body"), "“Files” has started, so it keeps its place")
      }
    }

    expect words(tab, ".plan b") == ["Freeze", "Files", "Mail", "Shares", "Switch"]
    crew.lena.send(crew.retreat())
    expect becomes_true(
      5s,
      () => words(tab, marked) == ["Freeze", "Finished", "Files", "Interrupted"],
    )
  })
}
