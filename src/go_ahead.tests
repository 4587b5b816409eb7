// What ends a go-ahead, and what leaves it standing.
import tasks
import test_tabs
import server/scenarios { wait }
import ../share/examples { monday, reopening_at, step }
import ./account { signed_in }
import ./log
import ./main { play }
import ./people { invited }
import ./plan
import ./scenes { Crew, planned_as, refusal, words }
import ./team

with scenarios

const held = "This step would cross the turning point, so it needs the lead's go-ahead."

// Freeze and its undoing take 70 minutes of the 60 that there are.
fn held_at_freeze() -> Crew {
  planned_as([step("Freeze", "ann", 40, 30)], reopening_at(monday(10, 0)))
}

test "a go-ahead for one step doesn't let through the step that it's rewritten as" with test_tabs {
  play(() => {
    crew = held_at_freeze()
    crew.lena.send(crew.go_ahead("Freeze"))
    _ = crew.ann.send(crew.change("Freeze", it => {
      it.title = "Wipe"
      it.undo_minutes = 9_000
    }))

    expect refusal(crew.ann, crew.start("Wipe")) == held
    expect crew.lines()[0].text
      == "Changed “Freeze”: renamed to “Wipe”, minutes to undo from 30 to 9000. That ended the go-ahead"
    expect words(crew.open(crew.lena, "board"), ".lead p")[0]
      .starts_with("Go on, or turn back? After “Wipe”")
  })
}

// Lena gives the go-ahead for B at 9:10, while A is running. B starts as soon as A has finished.
fn running_b(minutes_for_a: Int) -> Crew {
  crew = planned_as(
    [step("A", "ann", 60, 30), step("B", "ann", 65, 30), step("C", "ann", 10, 300)],
    reopening_at(monday(12, 0)),
  )
  crew.ann.send(crew.start("A"))
  wait(10m, jumps: 1)
  crew.lena.send(crew.go_ahead("B"))
  wait(1m * (minutes_for_a - 10), jumps: 1)
  crew.ann.send(crew.finish("A"))
  crew.ann.send(crew.start("B"))
  crew
}

fn finish_b(crew: Crew) {
  wait(65m, jumps: 1)
  crew.ann.send(crew.finish("B"))
}

test "a step that fits after all ends the go-ahead, so the lead is asked again" {
  play(() => {
    crew = running_b(30)
    expect crew.last_line()
      == "Started “B”, which leaves time for a full retreat. That ended the go-ahead"
    finish_b(crew)
    expect refusal(crew.ann, crew.start("C")) == held
    crew.lena.send(crew.go_ahead("C"))
    crew.ann.send(crew.start("C"))
  })
}

type Meanwhile = nothing_else | handing_on | new_instructions

test "a go-ahead outlasts notes, names and newcomers, but not a new lead or new instructions" {
  meanwhile = Meanwhile.all[each(0..3)]
  play(() => {
    (max, max_id) = invited("Max", :lead)
    crew = running_b(60)
    crew.ann.send(Server.log.post(crew.id, "B is going well."))
    _ = crew.lena.send(crew.change_details(it => {
      it.name = "Mail"
      it.second_department = "West"
    }))

    crew.lena.send(Server.team.remove(crew.id, crew.bo_id))
    for id in [crew.bo_id, max_id] { crew.lena.send(Server.team.place(crew.id, id, :second)) }
    _ = crew.lena.send(crew.change("C", _ => {}))
    crew.lena.send(Server.plan.move(crew.id, crew.step("C").id, none))
    crew.lena.send(Server.team.hand_over(crew.id, crew.lena_id))
    match meanwhile {
      :nothing_else => {}
      :handing_on => crew.lena.send(Server.team.hand_over(crew.id, max_id))
      :new_instructions => _ = crew.lena.send(crew.change("C", it => it.how_to_do = "Carefully."))
    }

    expect crew.last_line().ends_with("That ended the go-ahead") == (meanwhile is not :nothing_else)
    finish_b(crew)
    if meanwhile is not :nothing_else {
      expect refusal(crew.ann, crew.start("C")) == held
      (if meanwhile is :handing_on { max } else { crew.lena }).send(crew.go_ahead("C"))
    }

    crew.ann.send(crew.start("C"))
  })
}

test "the lead's answer isn't taken for a plan that gained a step while they were asked"
    with test_tabs {
  play(() => {
    crew = held_at_freeze()
    tab = crew.open(crew.lena, "board")
    tab.click("Give the go-ahead")
    crew.ann.send(crew.add(step("Wipe", "ann", 1, 9_000)))
    wait(3s)
    tab.click("Go ahead")
    expect not crew.board().checklist.has_go_ahead

    tab.click("Give the go-ahead")
    expect words(tab, "dialog p")[0].ends_with(
      "The go-ahead ends if any step, the start, the reopening or the lead changes, or if a step starts that fits without it."
    )
    tab.click("Go ahead")
    expect crew.board().checklist.has_go_ahead
  })
}

test "an answer from before a new plan, time or lead is refused, even if that was changed back" {
  change = each(0..3)
  play(() => {
    (max, max_id) = invited("Max", :lead)
    crew =
      planned_as([step("A", "ann", 40, 30), step("B", "ann", 1, 1)], reopening_at(monday(10, 0)))
    crew.lena.send(Server.team.place(crew.id, max_id, :second))
    stale = crew.go_ahead("A")
    match change {
      0 => crew.ann.send(crew.remove("B"))
      1 => _ = crew.lena.send(crew.change_details(it => it.reopens_at = monday(9, 30)))
      else => {
        crew.lena.send(Server.team.hand_over(crew.id, max_id))
        max.send(Server.team.hand_over(crew.id, crew.lena_id))
      }
    }

    expect crew.lena.send(stale) fails e and e.code == "changed_elsewhere"
    crew.lena.send(crew.go_ahead("A"))
  })
}

test "whichever of a go-ahead and a new step comes first, the go-ahead doesn't stand" {
  play(() => {
    crew = held_at_freeze()
    people = [crew.lena, crew.ann]
    racing = [crew.go_ahead("Freeze"), Server.plan.add(crew.id, crew.step("Freeze").details)]
    replies = simulate(only: [], () => tasks.map_index(2, i => people[i].post_call(racing[i])))
    expect replies[1].status() == 200 and refusal(crew.ann, crew.start("Freeze")) == held
  })
}

test "a go-ahead outlasts its lead's being demoted or disabled" {
  is_demoted = each(true, false)
  play(() => {
    (crew, admin) = (held_at_freeze(), signed_in("admin"))
    starting = crew.start("Freeze")
    crew.lena.send(crew.go_ahead("Freeze"))
    if is_demoted {
      admin.send(Server.people.set_role(crew.lena_id, :engineer))
    } else {
      admin.send(Server.people.set_disabled(crew.lena_id, true))
    }

    crew.ann.send(starting)
  })
}

test "the lead can be handed on after a changeover that ended with a go-ahead" {
  play(() => {
    ((_, max_id), crew) = (invited("Max", :lead), held_at_freeze())
    crew.lena.send(crew.go_ahead("Freeze"))
    crew.get_through(["Freeze"])
    crew.lena.send(crew.complete())
    crew.lena.send(Server.team.place(crew.id, max_id, :second))
    crew.lena.send(Server.team.hand_over(crew.id, max_id))
    expect crew.last_line() == "Handed the lead to Max"
  })
}
