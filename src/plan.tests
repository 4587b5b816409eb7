import tasks
import test_tabs { css }
import server/scenarios { becomes_true, wait }
import ../share/examples { four_steps }
import ./account { joined, signed_in }
import ./main { play }
import ./scenes { gathered, planned, words }
import ./team

with scenarios

test "a step moves up, down or to the end" {
  play(() => {
    crew = planned()
    (freeze, check) = (crew.step("Freeze").id, crew.step("Check").id)
    crew.bo.send(Server.plan.move(crew.id, freeze, check))
    expect crew.titles() == ["Copy", "Switch", "Freeze", "Check"]
    crew.bo.send(Server.plan.move(crew.id, check, crew.step("Copy").id))
    crew.bo.send(Server.plan.move(crew.id, check, check))
    expect crew.titles() == ["Check", "Copy", "Switch", "Freeze"]
    crew.bo.send(Server.plan.move(crew.id, check, none))
    expect crew.titles() == ["Copy", "Switch", "Freeze", "Check"]
  })
}

test "a step that has changed isn't overwritten or removed from an old screen" {
  play(() => {
    crew = planned()
    seen = crew.step("Copy")
    longer = Edit.of(seen.details, StepDetails { ..seen.details, undo_minutes: 90 })
    _ = crew.bo.send(Server.plan.update(crew.id, seen.id, longer))
    expect crew.last_line() == "Changed “Copy”: minutes to undo from 40 to 90"

    shorter = Edit.of(seen.details, StepDetails { ..seen.details, undo_minutes: 5 })
    expect crew.ann.send(Server.plan.update(crew.id, seen.id, shorter)) fails e
      and e.code == "changed_elsewhere"
    expect crew.ann.send(Server.plan.remove(crew.id, Seen.of(seen))) fails e
      and e.code == "changed_elsewhere"
    crew.ann.send(Server.plan.remove(crew.id, Seen.of(crew.step("Copy"))))
    expect crew.bo.send(Server.plan.move(crew.id, seen.id, none)) fails e
      and e.message == "That step has been removed from the plan."
  })
}

test "steps that people add at the same time are all kept" {
  play(() => {
    crew = gathered()
    steps = four_steps(crew.ann_id, crew.bo_id)
    people = [crew.ann, crew.bo, crew.lena, crew.ann]
    _ = tasks.map_index(4, i => people[i].post_call(Server.plan.add(crew.id, steps[i])))
    expect crew.titles().sorted() == ["Check", "Copy", "Freeze", "Switch"]
  })
}

test "every step's owner is on the team" {
  play(() => {
    crew = planned()
    expect crew.ann.send(Server.plan.add(crew.id, four_steps("nobody", "")[0])) fails e
      and e.message == "Choose an owner who is on the team."
    expect crew.lena.send(Server.team.remove(crew.id, crew.bo_id)) fails e
      and e.message.starts_with("Bo owns “Copy”")
  })
}

test "only the team writes the plan" {
  play(() => {
    crew = planned()
    adding = Server.plan.add(crew.id, crew.step("Copy").details)
    expect signed_in("admin").send(adding) fails e and e.kind is :forbidden
    expect joined("mal").send(adding) fails e and e.kind is :not_found
  })
}

test "a plan holds 300 steps and no more" {
  set_time_limit(2m)
  play(() => {
    crew = gathered()
    adding = Server.plan.add(crew.id, four_steps(crew.ann_id, "")[0])
    for _ in 0..300 { crew.ann.send(adding) }
    expect crew.ann.send(adding) fails e and e.message.contains("up to 300 steps")
  })
}

// ## Through the page

test "an engineer adds a step, once its minutes make sense" with test_tabs {
  play(() => {
    crew = gathered()
    tab = crew.open(crew.ann, "plan")
    expect tab.has_text(css(".empty"), "There are no steps yet.")
    tab.type("What has to be done", "Freeze")
    tab.type("Owner", "Bo (South)")
    tab.type("Minutes to do", "0")
    tab.type("Minutes to undo", "70")
    tab.click("Add step")
    expect tab.is_visible("Enter from 1 to 10,080 minutes.")
    tab.type("Minutes to do", "45")
    tab.click("Add step")
    expect words(tab, ".plan b, .plan .owner, .minutes")
      == ["Freeze", "Bo · South", "45m to do", "1h 10m to undo"]
    expect tab.value("What has to be done") == ""
  })
}

test "the totals and the crossing step follow each change to the plan" with test_tabs {
  play(() => {
    crew = planned()
    (tab, crossing) = (crew.open(crew.ann, "plan"), ".plan-row:has(.badge.warning) b")
    wait(2s)
    expect words(tab, ".stats dd")
      == ["4", "3h 05m", "1h 45m", "Mon 12:05 PM", "54m before reopening"]
    expect words(tab, crossing) == ["Switch"]

    tab.click("Edit Copy")
    tab.type("Minutes to undo", "150")
    tab.click("Save")
    expect words(tab, ".stats dd")[2] == "3h 35m" and words(tab, crossing) == ["Copy"]

    tab.click("Remove Copy")
    tab.click("Remove")
    expect words(tab, ".stats dd")[..4] == ["3", "2h 05m", "1h 05m", "Mon 11:05 AM"]
    expect words(tab, crossing).is_empty()
  })
}

test "a step is moved with the keys, and a teammate's screen follows" with test_tabs {
  play(() => {
    crew = planned()
    (anns, bos) = (crew.open(crew.ann, "plan"), crew.open(crew.bo, "plan"))
    anns.press_in("Move Freeze", "space")
    anns.press("down")
    anns.press("space")
    expect becomes_true(5s, () => words(bos, ".plan b") == ["Copy", "Freeze", "Switch", "Check"])
    expect words(anns, ".plan .step-number") == ["1", "2", "3", "4"]
  })
}

test "what's typed as how to do and how to undo is shown as that on the board" with test_tabs {
  play(() => {
    crew = planned()
    tab = crew.open(crew.ann, "plan")
    tab.click("Edit Freeze")
    tab.type("How to do it", "Lock it.")
    tab.type("How to undo it", "Unlock it.")
    tab.click("Save")
    tab.click("Board")
    tab.click(css(".timeline li:first-child summary"))
    expect words(tab, ".timeline li:first-child details p")[..2]
      == ["30m to do. Lock it.", "10m to undo. Unlock it."]
  })
}

test "once work has begun, an engineer sees what has started and whose call it is" with test_tabs {
  play(() => {
    crew = planned()
    crew.ann.send(crew.start("Freeze"))
    tab = crew.open(crew.ann, "plan")
    expect words(tab, ".plan-row:has(.badge:not(.warning)) b") == ["Freeze"]
    expect tab.count(css(".plan button")) == 0
    tab.click("Board")
    expect words(tab, ".lead h2") == ["Lena's call"]
    expect tab.attribute(css(".timeline .step-number.running"), "aria-label") == "Step 1, running"
  })
}

test "the expected finish is marked just when it's after the reopening" with test_tabs {
  play(() => {
    crew = planned()
    tab = crew.open(crew.ann, "plan")
    expect words(tab, ".stats .danger").is_empty()
    tab.close()
    wait(1h)
    expect words(crew.open(crew.bo, "plan"), ".stats .danger") == ["6m after reopening"]
  })
}
