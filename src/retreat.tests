// Calling a retreat, and doing its undo jobs. stop_orders.tests has who is told to stop.
import calls { Seen }
import tasks
import test_tabs { css }
import server/scenarios { becomes_true, kill, start, wait }
import ./main { play }
import ./plan
import ./scenes { planned, refusal, running_shares, words }

with scenarios

// ## Calling it

test "after a retreat nothing goes forward, even once the server has restarted" {
  play(() => {
    crew = planned()
    crew.get_through(["Freeze"])
    from_old_screen = crew.start("Copy")
    crew.lena.send(crew.retreat())
    kill()
    start([])
    for person in [crew.bo, crew.lena] {
      expect refusal(person, from_old_screen)
        == "The lead has called a retreat. No forward step can start."
    }

    check = crew.step("Check")
    for call in [
      Server.plan.add(crew.id, check.details),
      Server.plan.remove(crew.id, Seen.of(check)),
      Server.plan.move(crew.id, check.id, none),
    ] {
      expect refusal(crew.lena, call) == "A retreat has been called, so the list of steps is fixed."
    }

    expect crew.undo_titles() == ["Freeze"]
  })
}

test "a step that races with the retreat is either refused or on the undo list" {
  play(() => {
    crew = planned()
    crew.get_through(["Freeze"])
    (people, racing) = ([crew.bo, crew.lena], [crew.start("Copy"), crew.retreat()])
    replies = simulate(only: [], () => tasks.map_index(2, i => people[i].post_call(racing[i])))
    expect replies[1].status() == 200
    if replies[0].status() == 200 {
      expect crew.undo_titles() == ["Copy", "Freeze"]
    } else {
      expect crew.undo_titles() == ["Freeze"]
    }
  })
}

test "a retreat is saved once, even if the server crashes or its disk fails" {
  play(() => {
    crew = planned()
    crew.get_through(["Freeze"])
    same_call = crew.lena.with_header("idempotency-key", "retreat")
    _ = simulate(() => same_call.post_call(crew.retreat()))
    same_call.send(crew.retreat())
    expect crew.board().checklist.phase() is :retreating
    expect crew.lines().count(line => line.kind is :decision) == 1
  })
}

// ## Hearing of it

test "Start on a screen that hasn't heard of the retreat is refused, and says why" with test_tabs {
  play(() => {
    crew = planned()
    crew.get_through(["Freeze"])
    (lenas, bos) = (crew.open(crew.lena, "board"), crew.open(crew.bo, "board"))
    bos.set_network(:offline)
    lenas.click("Call a retreat")
    expect words(lenas, "dialog p")[0]
      == "Undoing 1 step would take until Mon 9:10 AM, 3h 49m before reopening."
    lenas.click("Turn back")

    bos.click("Start")
    bos.set_network(:ok)
    wait(10s)
    expect bos.has_text(css("body"), "The lead has called a retreat. No forward step can start.")
    expect words(bos, ".timeline b") == ["Undo: Freeze"] and not bos.is_visible("Start undoing")
    expect not bos.has_text(css(".job"), "Stop it now.")
  })
}

test "a retreat reaches someone whose tab is hidden, and isn't on the board" with test_tabs {
  play(() => {
    crew = planned()
    crew.get_through(["Freeze"])
    tab = crew.open(crew.bo, "log")
    tab.hide()
    crew.lena.send(crew.retreat())
    expect becomes_true(20s, () => tab.title() == "RETREAT · One directory")
    tab.show()
    expect tab.has_text(css("body"), "Stop all forward work")
  })
}

test "a retreat reaches a tab that was hidden before the work began" with test_tabs {
  play(() => {
    crew = planned()
    tab = crew.open(crew.bo, "board")
    tab.hide()
    crew.get_through(["Freeze"])
    crew.lena.send(crew.retreat())
    expect becomes_true(20s, () => tab.title() == "RETREAT · One directory")
  })
}

test "a tab's title says RETREAT just while there is one, whenever it was hidden" with test_tabs {
  play(() => {
    crew = planned()
    tab = crew.open(crew.bo, "log")
    weekend = [
      (crew.start("Freeze"), "One directory"),
      (crew.finish("Freeze"), "One directory"),
      (crew.retreat(), "RETREAT · One directory"),
      (crew.start_undo("Freeze"), "RETREAT · One directory"),
      (crew.finish_undo("Freeze"), "One directory"),
    ]

    hidden_from = each(0..5)
    for i, (call, title) in weekend {
      if i == hidden_from { tab.hide() }
      crew.lena.send(call)
      expect becomes_true(20s, () => tab.title() == title)
    }
  })
}

// ## Undo jobs

test "undo jobs go in reverse, from the step that was interrupted" {
  play(() => {
    crew = planned()
    crew.get_through(["Freeze"])
    crew.bo.send(crew.start("Copy"))
    expect refusal(crew.bo, crew.start_undo("Copy")) == "The lead hasn't called a retreat."
    crew.lena.send(crew.retreat())
    expect crew.last_line() == "Called a retreat, with 2 steps to undo"
    expect refusal(crew.bo, crew.finish("Copy")).contains("Stop this step")
    expect refusal(crew.ann, crew.start_undo("Switch"))
      == "That step never started, so there's nothing to undo."
    expect refusal(crew.ann, crew.start_undo("Freeze")) == "“Copy” comes first."

    for call in [crew.start_undo("Copy"), crew.finish_undo("Copy")] {
      expect crew.ann.send(call) fails e and e.kind is :forbidden
      crew.bo.send(call)
    }

    crew.ann.send(crew.start_undo("Freeze"))
    crew.ann.send(crew.finish_undo("Freeze"))
    expect crew.board().checklist.phase() is :rolled_back
  })
}

test "undo jobs go one at a time, in reverse of the order in which the steps really started" {
  play(() => {
    crew = running_shares()
    wait(30m, jumps: 1)
    crew.bo.send(crew.finish("Shares"))
    expect refusal(crew.ann, crew.start("Switch")) == "“Mail” comes first."
    crew.lena.send(crew.retreat())
    expect crew.undo_titles() == ["Shares", "Mail", "Files", "Freeze"]
    expect refusal(crew.ann, crew.finish("Mail")).contains("Stop this step")
    for call in [crew.start_undo("Shares"), crew.finish_undo("Shares")] {
      expect refusal(crew.ann, crew.start_undo("Mail")) == "“Shares” comes first."
      crew.bo.send(call)
    }

    for title in ["Mail", "Files", "Freeze"] {
      crew.lena.send(crew.start_undo(title))
      crew.lena.send(crew.finish_undo(title))
    }

    expect crew.board().checklist.phase() is :rolled_back
  })
}

test "the lead can give an undo job to someone else, until the retreat is over" {
  play(() => {
    crew = planned()
    crew.get_through(["Freeze"])
    crew.lena.send(crew.retreat())
    _ = crew.lena.send(crew.change("Freeze", it => it.owner_id = crew.bo_id))
    crew.bo.send(crew.start_undo("Freeze"))
    crew.bo.send(crew.finish_undo("Freeze"))
    giving_back = crew.change("Freeze", it => it.owner_id = crew.ann_id)
    expect refusal(crew.lena, giving_back).starts_with("This changeover is over")
  })
}

test "an undo job isn't started from a screen that has its old instructions" {
  play(() => {
    crew = planned()
    crew.get_through(["Freeze"])
    crew.lena.send(crew.retreat())
    stale = crew.start_undo("Freeze")
    _ = crew.lena.send(crew.change("Freeze", it => it.how_to_undo = "Use Friday's backup!"))
    expect crew.ann.send(stale) fails e and e.code == "changed_elsewhere"
    expect crew.board().checklist.undoing.is_empty()
  })
}

test "an undo job shows the undo instructions, and is timed by the undo minutes" with test_tabs {
  play(() => {
    crew = planned()
    _ = crew.ann.send(crew.change("Freeze", it => {
      it.how_to_do = "Lock it."
      it.how_to_undo = "Unlock it."
    }))

    tab = crew.open(crew.ann, "board")
    tab.click("Start")
    expect words(tab, ".job .instructions") == ["30m to do. Lock it."]

    crew.lena.send(crew.retreat())
    wait(5s)
    tab.click("Start undoing")
    wait(5s)
    expect words(tab, ".job h3, .job .instructions") == ["Undo: Freeze", "10m to undo. Unlock it."]
    expect words(tab, ".timing time")[0].starts_with("due in 0:09:5")
  })
}
