import calls { Seen }
import tasks
import test_tabs { css }
import server/scenarios { becomes_true, kill, start, wait }
import ./account { signed_in }
import ./main { play }
import ./people { invited }
import ./plan
import ./scenes { Crew, planned, refusal, words }

with scenarios

test "after a retreat nothing goes forward, even once the server has restarted" {
  play(() => {
    crew = planned()
    crew.get_through(["Freeze"])
    from_old_screen = crew.start("Copy")
    crew.lena.send(crew.retreat())
    kill()
    start([])
    for person in [crew.bo, crew.lena] {
      expect refusal(person, from_old_screen)
        == "The lead has called a retreat. No forward step can start."
    }

    check = crew.step("Check")
    for call in [
      Server.plan.add(crew.id, check.details),
      Server.plan.remove(crew.id, Seen.of(check)),
      Server.plan.move(crew.id, check.id, none),
    ] {
      expect refusal(crew.lena, call) == "A retreat has been called, so the list of steps is fixed."
    }

    expect crew.undo_titles() == ["Freeze"]
  })
}

test "a step that races with the retreat is either refused or on the undo list" {
  play(() => {
    crew = planned()
    crew.get_through(["Freeze"])
    (people, racing) = ([crew.bo, crew.lena], [crew.start("Copy"), crew.retreat()])
    replies = simulate(only: [], () => tasks.map_index(2, i => people[i].post_call(racing[i])))
    expect replies[1].status() == 200
    if replies[0].status() == 200 {
      expect crew.undo_titles() == ["Copy", "Freeze"]
    } else {
      expect crew.undo_titles() == ["Freeze"]
    }
  })
}

test "a retreat is saved once, even if the server crashes or its disk fails" {
  play(() => {
    crew = planned()
    crew.get_through(["Freeze"])
    same_call = crew.lena.with_header("idempotency-key", "retreat")
    _ = simulate(() => same_call.post_call(crew.retreat()))
    same_call.send(crew.retreat())
    expect crew.board().checklist.phase() is :retreating
    expect crew.lines().count(line => line.kind is :decision) == 1
  })
}

test "undo jobs go in reverse, from the step that was interrupted" {
  play(() => {
    crew = planned()
    crew.get_through(["Freeze"])
    crew.bo.send(crew.start("Copy"))
    expect refusal(crew.bo, crew.start_undo("Copy")) == "The lead hasn't called a retreat."
    crew.lena.send(crew.retreat())
    expect crew.last_line() == "Called a retreat, with 2 steps to undo"
    expect refusal(crew.bo, crew.finish("Copy")).contains("Stop this step")
    expect refusal(crew.ann, crew.start_undo("Switch"))
      == "That step never started, so there's nothing to undo."
    expect refusal(crew.ann, crew.start_undo("Freeze")) == "“Copy” comes first."

    for call in [crew.start_undo("Copy"), crew.finish_undo("Copy")] {
      expect crew.ann.send(call) fails e and e.kind is :forbidden
      crew.bo.send(call)
    }

    crew.ann.send(crew.start_undo("Freeze"))
    crew.ann.send(crew.finish_undo("Freeze"))
    expect crew.board().checklist.phase() is :rolled_back
  })
}

test "the lead can give an undo job to someone else, until the retreat is over" {
  play(() => {
    crew = planned()
    crew.get_through(["Freeze"])
    crew.lena.send(crew.retreat())
    _ = crew.lena.send(crew.change("Freeze", it => it.owner_id = crew.bo_id))
    crew.bo.send(crew.start_undo("Freeze"))
    crew.bo.send(crew.finish_undo("Freeze"))
    giving_back = crew.change("Freeze", it => it.owner_id = crew.ann_id)
    expect refusal(crew.lena, giving_back).starts_with("This changeover is over")
  })
}

test "an undo job isn't started from a screen that has its old instructions" {
  play(() => {
    crew = planned()
    crew.get_through(["Freeze"])
    crew.lena.send(crew.retreat())
    stale = crew.start_undo("Freeze")
    _ = crew.lena.send(crew.change("Freeze", it => it.how_to_undo = "Use Friday's backup!"))
    expect crew.ann.send(stale) fails e and e.code == "changed_elsewhere"
    expect crew.board().checklist.undoing.is_empty()
  })
}

test "only this changeover's lead decides, and they can still retreat after the reopening" {
  play(() => {
    (crew, admin, otto) = (planned(), signed_in("admin"), invited("Otto", :lead).0)
    crew.get_through(["Freeze", "Copy", "Switch", "Check"])
    for call in [crew.retreat(), crew.complete()] {
      for person in [crew.ann, admin] { expect person.send(call) fails e and e.kind is :forbidden }
      expect otto.send(call) fails e and e.kind is :not_found
    }

    wait(5h)
    crew.lena.send(crew.retreat())
    expect crew.undo_titles() == ["Check", "Switch", "Copy", "Freeze"]
    expect refusal(crew.lena, crew.complete())
      == "The lead has called a retreat. That can't be taken back."
  })
}

test "a changeover is complete only after its last step, and then for good" {
  play(() => {
    crew = planned()
    crew.get_through(["Freeze", "Copy", "Switch"])
    crew.bo.send(crew.start("Check"))
    expect refusal(crew.lena, crew.complete()) == "The steps aren't all finished yet."
    crew.bo.send(crew.finish("Check"))
    crew.lena.send(crew.complete())
    expect refusal(crew.lena, crew.retreat()) == "This changeover has been declared complete."
  })
}

type OnAStep = start | start_undo | remove | give_go_ahead

test "nothing is decided about a step from a screen that has any part of it out of date" {
  (decision, part) = (OnAStep.all[each(0..4)], each(0..6))
  play(() => {
    crew = planned()
    if decision is :give_go_ahead { wait(210m, jumps: 1) }
    if decision is :start_undo {
      crew.get_through(["Freeze"])
      crew.lena.send(crew.retreat())
    }

    // A started step can't be renamed.
    if decision is :start_undo and part == 0 { return }

    stale = deciding(crew, decision, "Freeze")
    changed = crew.lena.send(crew.change("Freeze", it => match part {
      0 => it.title = "Wipe"
      1 => it.owner_id = crew.bo_id
      2 => it.do_minutes = 31
      3 => it.undo_minutes = 11
      4 => it.how_to_do = "Lock it."
      else => it.how_to_undo = "Unlock it."
    }))

    expect crew.lena.send(stale) fails e and e.code == "changed_elsewhere"
    crew.lena.send(deciding(crew, decision, changed.title))
  })
}

fn deciding(crew: Crew, decision: OnAStep, title: Str) -> calls.ExportCall<()> {
  match decision {
    :start => crew.start(title)
    :start_undo => crew.start_undo(title)
    :remove => crew.remove(title)
    :give_go_ahead => crew.go_ahead(title)
  }
}

// ## Through the page

test "Start on a screen that hasn't heard of the retreat is refused, and says why" with test_tabs {
  play(() => {
    crew = planned()
    crew.get_through(["Freeze"])
    (lenas, bos) = (crew.open(crew.lena, "board"), crew.open(crew.bo, "board"))
    bos.set_network(:offline)
    lenas.click("Call a retreat")
    expect words(lenas, "dialog p")[0]
      == "Undoing 1 step would take until Mon 9:10 AM, 3h 49m before reopening."
    lenas.click("Turn back")

    bos.click("Start")
    bos.set_network(:ok)
    wait(10s)
    expect bos.has_text(css("body"), "The lead has called a retreat. No forward step can start.")
    expect words(bos, ".timeline b") == ["Undo: Freeze"] and not bos.is_visible("Start undoing")
    expect not bos.has_text(css(".job"), "Stop it now.")
  })
}

test "an engineer is told to stop their step, and undoes it" with test_tabs {
  play(() => {
    crew = planned()
    crew.ann.send(crew.start("Freeze"))
    crew.lena.send(crew.retreat())
    tab = crew.open(crew.ann, "board")
    expect tab.has_text(css(".job"), "Stop it now.")
    tab.click("Start undoing")
    wait(2m)
    tab.click("Finish undoing")
    expect tab.is_visible("Everything was undone")
    expect words(tab, ".outlook p")[..3]
      == ["Mon 9:02 AM", "3h 57m before reopening", "1 of 1 undo job finished."]
  })
}

test "a retreat reaches someone whose tab is hidden, and isn't on the board" with test_tabs {
  play(() => {
    crew = planned()
    crew.get_through(["Freeze"])
    tab = crew.open(crew.bo, "log")
    tab.hide()
    crew.lena.send(crew.retreat())
    expect becomes_true(20s, () => tab.title() == "RETREAT · One directory")
    tab.show()
    expect tab.has_text(css("body"), "Stop all forward work")
  })
}

test "a retreat reaches a tab that was hidden before the work began" with test_tabs {
  play(() => {
    crew = planned()
    tab = crew.open(crew.bo, "board")
    tab.hide()
    crew.get_through(["Freeze"])
    crew.lena.send(crew.retreat())
    expect becomes_true(20s, () => tab.title() == "RETREAT · One directory")
  })
}

test "a tab's title says RETREAT just while there is one, whenever it was hidden" with test_tabs {
  play(() => {
    crew = planned()
    tab = crew.open(crew.bo, "log")
    weekend = [
      (crew.start("Freeze"), "One directory"),
      (crew.finish("Freeze"), "One directory"),
      (crew.retreat(), "RETREAT · One directory"),
      (crew.start_undo("Freeze"), "RETREAT · One directory"),
      (crew.finish_undo("Freeze"), "One directory"),
    ]

    hidden_from = each(0..5)
    for i, (call, title) in weekend {
      if i == hidden_from { tab.hide() }
      crew.lena.send(call)
      expect becomes_true(20s, () => tab.title() == title)
    }
  })
}

test "an undo job shows the undo instructions, and is timed by the undo minutes" with test_tabs {
  play(() => {
    crew = planned()
    _ = crew.ann.send(crew.change("Freeze", it => {
      it.how_to_do = "Lock it."
      it.how_to_undo = "Unlock it."
    }))

    tab = crew.open(crew.ann, "board")
    tab.click("Start")
    expect words(tab, ".job .instructions") == ["30m to do. Lock it."]

    crew.lena.send(crew.retreat())
    wait(5s)
    tab.click("Start undoing")
    wait(5s)
    expect words(tab, ".job h3, .job .instructions") == ["Undo: Freeze", "10m to undo. Unlock it."]
    expect words(tab, ".timing time")[0].starts_with("due in 0:09:5")
  })
}
