import tasks
import server/scenarios
import ../share/examples { four_steps }
import ./account { joined, signed_in }
import ./main { play }
import ./scenes { gathered, planned }
import ./team

with scenarios

test "a step moves up, down or to the end" {
  play(() => {
    crew = planned()
    (freeze, check) = (crew.step("Freeze").id, crew.step("Check").id)
    crew.bo.send(Server.plan.move(crew.id, freeze, check))
    expect crew.titles() == ["Copy", "Switch", "Freeze", "Check"]
    crew.bo.send(Server.plan.move(crew.id, check, crew.step("Copy").id))
    crew.bo.send(Server.plan.move(crew.id, check, check))
    expect crew.titles() == ["Check", "Copy", "Switch", "Freeze"]
    crew.bo.send(Server.plan.move(crew.id, check, none))
    expect crew.titles() == ["Copy", "Switch", "Freeze", "Check"]
  })
}

test "a step that has changed isn't overwritten or removed from an old screen" {
  play(() => {
    crew = planned()
    seen = crew.step("Copy")
    longer = Edit.of(seen.details, StepDetails { ..seen.details, undo_minutes: 90 })
    _ = crew.bo.send(Server.plan.update(crew.id, seen.id, longer))
    expect crew.last_line() == "Changed “Copy”: minutes to undo from 40 to 90"

    shorter = Edit.of(seen.details, StepDetails { ..seen.details, undo_minutes: 5 })
    expect crew.ann.send(Server.plan.update(crew.id, seen.id, shorter)) fails e
      and e.code == "changed_elsewhere"
    expect crew.ann.send(Server.plan.remove(crew.id, Seen.of(seen))) fails e
      and e.code == "changed_elsewhere"
    crew.ann.send(Server.plan.remove(crew.id, Seen.of(crew.step("Copy"))))
    expect crew.bo.send(Server.plan.move(crew.id, seen.id, none)) fails e
      and e.message == "That step has been removed from the plan."
  })
}

test "steps that people add at the same time are all kept" {
  play(() => {
    crew = gathered()
    steps = four_steps(crew.ann_id, crew.bo_id)
    people = [crew.ann, crew.bo, crew.lena, crew.ann]
    _ = tasks.map_index(4, i => people[i].post_call(Server.plan.add(crew.id, steps[i])))
    expect crew.titles().sorted() == ["Check", "Copy", "Freeze", "Switch"]
  })
}

test "every step's owner is on the team" {
  play(() => {
    crew = planned()
    expect crew.ann.send(Server.plan.add(crew.id, four_steps("nobody", "")[0])) fails e
      and e.message == "Choose an owner who is on the team."
    expect crew.lena.send(Server.team.remove(crew.id, crew.bo_id)) fails e
      and e.message.starts_with("Bo owns “Copy”")
  })
}

test "only the team writes the plan" {
  play(() => {
    crew = planned()
    adding = Server.plan.add(crew.id, crew.step("Copy").details)
    expect signed_in("admin").send(adding) fails e and e.kind is :forbidden
    expect joined("mal").send(adding) fails e and e.kind is :not_found
  })
}

test "a plan holds 300 steps and no more" {
  set_time_limit(2m)
  play(() => {
    crew = gathered()
    adding = Server.plan.add(crew.id, four_steps(crew.ann_id, "")[0])
    for _ in 0..300 { crew.ann.send(adding) }
    expect crew.ann.send(adding) fails e and e.message.contains("up to 300 steps")
  })
}
