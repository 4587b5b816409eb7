import tasks
import test_tabs { css, role }
import server/scenarios { becomes_true, wait }
import ../share/details { Details }
import ../share/examples { merger, monday }
import ./account { joined, signed_in }
import ./main { play }
import ./plan
import ./scenes { planned, refusal, words }

with scenarios

test "a step's start and finish are recorded by the server's clock" {
  play(() => {
    crew = planned()
    wait(5m)
    crew.ann.send(crew.start("Freeze"))
    wait(20m)
    crew.ann.send(crew.finish("Freeze"))
    [span] = crew.board().checklist.work else never
    expect span.started_at.round_down(1m) == monday(9, 5)
    expect span.finished_at?.round_down(1m) == monday(9, 25)
  })
}

test "steps go in order, one at a time, and once each" {
  play(() => {
    crew = planned()
    expect refusal(crew.bo, crew.start("Copy")) == "“Freeze” comes first."
    expect refusal(crew.ann, crew.finish("Freeze")) == "That hasn't been started yet."
    crew.ann.send(crew.start("Freeze"))
    expect refusal(crew.ann, crew.start("Freeze")) == "That has already been started."
    expect refusal(crew.bo, crew.start("Copy")) == "“Freeze” comes first."
    crew.ann.send(crew.finish("Freeze"))
    expect refusal(crew.ann, crew.finish("Freeze")) == "That has already been finished."
    crew.bo.send(crew.start("Copy"))
  })
}

test "nothing starts before the start time" {
  play(() => {
    crew = planned(Details { ..merger(), starts_at: monday(9, 30) })
    expect refusal(crew.ann, crew.start("Freeze")).starts_with("It isn't time to begin yet.")
    wait(30m)
    crew.ann.send(crew.start("Freeze"))
  })
}

test "only a step's owner or the lead records it" {
  play(() => {
    (crew, admin, stranger) = (planned(), signed_in("admin"), joined("mal"))
    for call in [crew.start("Freeze"), crew.finish("Freeze")] {
      expect crew.bo.send(call) fails e and e.kind is :forbidden
      expect admin.send(call) fails e and e.kind is :forbidden
      expect stranger.send(call) fails e and e.kind is :not_found
      crew.lena.send(call)
    }
  })
}

test "if the owner and the lead both press Start, it's recorded once" {
  play(() => {
    crew = planned()
    (people, call) = ([crew.ann, crew.lena], crew.start("Freeze"))
    replies = tasks.map_index(2, i => people[i].post_call(call))
    expect replies.count(reply => reply.status() == 200) == 1
    expect crew.board().checklist.work.size == 1
  })
}

test "a step isn't started from a screen that has its old instructions" {
  play(() => {
    crew = planned()
    stale = crew.start("Freeze")
    _ = crew.lena.send(crew.change("Freeze", it => it.how_to_do = "Not the payroll host!"))
    expect crew.ann.send(stale) fails e and e.code == "changed_elsewhere"
    expect crew.board().checklist.work.is_empty()
  })
}

test "once work has begun only the lead changes the plan, and never what has started" {
  play(() => {
    crew = planned()
    crew.ann.send(crew.start("Freeze"))
    (id, freeze, check) = (crew.id, crew.step("Freeze"), crew.step("Check"))
    renaming = crew.change("Freeze", it => it.title = "Thaw")
    expect crew.ann.send(renaming) fails e and e.kind is :forbidden
    for call in [
      Server.plan.add(id, check.details),
      Server.plan.remove(id, Seen.of(check)),
      Server.plan.move(id, check.id, none),
    ] {
      expect refusal(crew.bo, call) == "Work has begun, so only the lead can change the plan."
    }

    expect refusal(crew.lena, renaming) == "This step has started, so it has to stay “Freeze”."
    for call in [
      Server.plan.remove(id, Seen.of(freeze)),
      Server.plan.move(id, freeze.id, none),
      Server.plan.move(id, check.id, freeze.id),
    ] {
      expect refusal(crew.lena, call) == "“Freeze” has started, so it keeps its place in the list."
    }

    crew.lena.send(Server.plan.move(id, check.id, crew.step("Copy").id))
    expect crew.titles() == ["Freeze", "Check", "Copy", "Switch"]
  })
}

// ## Through the page

test "an owner starts and finishes their step, and the next owner gets the button" with test_tabs {
  play(() => {
    crew = planned()
    (anns, bos) = (crew.open(crew.ann, "board"), crew.open(crew.bo, "board"))
    expect words(anns, ".timing, .my-next") == [
      "Start it by Mon 12:20 PM to keep a full retreat possible.",
      "After this, your next job is Switch, at about Mon 10:30 AM.",
    ]
    expect not bos.is_visible(role(:button, "Start")) and not bos.is_visible("Call it off")

    anns.click("Start")
    anns.click("Finish")
    expect anns.is_visible("Finished already?")
    anns.click("Cancel")
    wait(170s)
    anns.click("Finish")
    expect anns.is_visible("Finished already?")
    anns.click("Cancel")
    wait(15s)
    expect words(bos, ".timing")[0].starts_with("Started Mon 9:00 AM · due in 0:26:5")
    expect not bos.is_visible("Finish")
    anns.click("Finish")
    expect becomes_true(5s, () => bos.is_visible(role(:button, "Start")))
    expect words(bos, ".job h2, .job h3") == ["Up next · 2 of 4", "Copy"]
  })
}

test "Start is off until the start time, and an overrun is shown" with test_tabs {
  play(() => {
    crew = planned(Details { ..merger(), starts_at: monday(9, 1) })
    tab = crew.open(crew.ann, "board")
    expect tab.is_disabled("Start")
      and words(tab, ".timing") == ["It can't start until Mon, Mar 1, 9:01 AM."]
    wait(62s)
    tab.click("Start")
    tab.close()
    wait(42m)
    expect words(crew.open(crew.bo, "board"), ".timing time") == ["0:12:00 over its estimate"]
  })
}

test "a step is started once, with no complaint, whatever the network does" with test_tabs {
  play(() => {
    crew = planned()
    tab = crew.open(crew.ann, "board")
    tab.set_network(each(:lost_request(1), :lost_reply(1), :repeat(5s)))
    tab.click("Start")
    wait(45s)
    expect crew.board().checklist.work.size == 1
    expect tab.is_visible("Finish") and not tab.has_text(css("body"), "already")
  })
}
