// Who decides, and on what. retreat.tests and go_ahead.tests have the rest about those decisions.
import calls
import test_tabs { css }
import server/scenarios { wait }
import ../share/examples { step }
import ./account { signed_in }
import ./main { play }
import ./people { invited }
import ./scenes { Crew, planned, refusal, side_by_side, words }

with scenarios

test "only this changeover's lead decides, and they can still retreat after the reopening" {
  play(() => {
    (crew, admin, otto) = (planned(), signed_in("admin"), invited("Otto", :lead).0)
    crew.get_through(["Freeze", "Copy", "Switch", "Check"])
    for call in [crew.retreat(), crew.complete()] {
      for person in [crew.ann, admin] { expect person.send(call) fails e and e.kind is :forbidden }
      expect otto.send(call) fails e and e.kind is :not_found
    }

    wait(5h)
    crew.lena.send(crew.retreat())
    expect crew.undo_titles() == ["Check", "Switch", "Copy", "Freeze"]
    expect refusal(crew.lena, crew.complete())
      == "The lead has called a retreat. That can't be taken back."
  })
}

test "a changeover is complete only after its last step, and then for good" {
  play(() => {
    crew = planned()
    crew.get_through(["Freeze", "Copy", "Switch"])
    crew.bo.send(crew.start("Check"))
    expect refusal(crew.lena, crew.complete()) == "The steps aren't all finished yet."
    crew.bo.send(crew.finish("Check"))
    crew.lena.send(crew.complete())
    expect refusal(crew.lena, crew.retreat()) == "This changeover has been declared complete."
  })
}

// The steps end at 11:45 and take 100 minutes to undo, so Switch crosses until it's complete.
test "a complete changeover takes no new step, and shows no crossing and no retreat"
    with test_tabs {
  play(() => {
    crew = side_by_side()
    crew.get_through(["Freeze", "Mail", "Files", "Shares"])
    crew.ann.send(crew.start("Switch"))
    wait(165m, jumps: 1)
    crew.ann.send(crew.finish("Switch"))
    tab = crew.open(crew.ann, "board")
    expect words(tab, ".crossing b") == ["Switch"] and tab.count(css(".track .tail")) == 5

    crew.lena.send(crew.complete())
    expect crew.last_line() == "Declared the changeover complete"
    expect refusal(crew.lena, crew.add(step("Printers", "bo", 5, 5)))
      == "This changeover is complete, so the list of steps is fixed."
    wait(5s)
    expect words(tab, ".timeline b").size == 5 and tab.count(css(".crossing, .tail")) == 0
    for part in ["Board", "Plan"] {
      tab.click(part)
      expect not tab.is_visible("Crosses the turning point")
    }

    tab.visit("/")
    expect words(tab, ".phase, .changeovers small") == ["Complete", "5 of 5 steps finished"]
  })
}

type OnAStep = start | start_undo | remove | give_go_ahead

test "nothing is decided about a step from a screen that has any part of it out of date" {
  (decision, part) = (OnAStep.all[each(0..4)], each(0..6))
  play(() => {
    crew = planned()
    if decision is :give_go_ahead { wait(210m, jumps: 1) }
    if decision is :start_undo {
      crew.get_through(["Freeze"])
      crew.lena.send(crew.retreat())
    }

    // A started step can't be renamed.
    if decision is :start_undo and part == 0 { return }

    stale = deciding(crew, decision, "Freeze")
    changed = crew.lena.send(crew.change("Freeze", it => match part {
      0 => it.title = "Wipe"
      1 => it.owner_id = crew.bo_id
      2 => it.do_minutes = 31
      3 => it.undo_minutes = 11
      4 => it.how_to_do = "Lock it."
      else => it.how_to_undo = "Unlock it."
    }))

    expect crew.lena.send(stale) fails e and e.code == "changed_elsewhere"
    crew.lena.send(deciding(crew, decision, changed.title))
  })
}

fn deciding(crew: Crew, decision: OnAStep, title: Str) -> calls.ExportCall<()> {
  match decision {
    :start => crew.start(title)
    :start_undo => crew.start_undo(title)
    :remove => crew.remove(title)
    :give_go_ahead => crew.go_ahead(title)
  }
}
