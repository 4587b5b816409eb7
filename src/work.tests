import tasks
import test_tabs { css, role }
import server/scenarios { becomes_true, wait }
import ../share/details { Details }
import ../share/examples { merger, monday, step }
import ./account { joined, signed_in }
import ./main { play }
import ./scenes { planned, planned_as, refusal, side_by_side, words }

with scenarios

test "a step's start and finish are recorded by the server's clock" {
  play(() => {
    crew = planned()
    wait(5m)
    crew.ann.send(crew.start("Freeze"))
    wait(20m)
    crew.ann.send(crew.finish("Freeze"))
    [span] = crew.board().checklist.work else never
    expect span.started_at.round_down(1m) == monday(9, 5)
    expect span.finished_at?.round_down(1m) == monday(9, 25)
  })
}

test "a step starts after all that it waits for, and starts and finishes once each" {
  play(() => {
    crew = planned()
    expect refusal(crew.bo, crew.start("Copy")) == "“Freeze” comes first."
    expect refusal(crew.ann, crew.finish("Freeze")) == "That hasn't been started yet."
    crew.ann.send(crew.start("Freeze"))
    expect refusal(crew.ann, crew.start("Freeze")) == "That has already been started."
    expect refusal(crew.bo, crew.start("Copy")) == "“Freeze” comes first."
    crew.ann.send(crew.finish("Freeze"))
    expect refusal(crew.ann, crew.finish("Freeze")) == "That has already been finished."
    crew.bo.send(crew.start("Copy"))
  })
}

test "a step that has chosen another waits while that one runs" {
  play(() => {
    crew = side_by_side()
    crew.ann.send(crew.start("Freeze"))
    expect refusal(crew.bo, crew.start("Files")) == "“Freeze” comes first."
  })
}

test "one owner can run two steps, and finish them in either order" {
  (first, second) = each(("X", "Y"), ("Y", "X"))
  play(() => {
    crew = planned_as([step("X", "ann", 30, 5), step("Y", "ann", 30, 5, waits_for: :no_step)])
    for call in [crew.start("Y"), crew.start("X"), crew.finish(first), crew.finish(second)] {
      expect refusal(crew.lena, crew.complete()) == "The steps aren't all finished yet."
      crew.ann.send(call)
    }

    crew.lena.send(crew.complete())
  })
}

test "nothing starts before the start time" {
  play(() => {
    crew = planned(Details { ..merger(), starts_at: monday(9, 30) })
    expect refusal(crew.ann, crew.start("Freeze")).starts_with("It isn't time to begin yet.")
    wait(30m)
    crew.ann.send(crew.start("Freeze"))
  })
}

test "only a step's owner or the lead records it" {
  play(() => {
    (crew, admin, stranger) = (planned(), signed_in("admin"), joined("mal"))
    for call in [crew.start("Freeze"), crew.finish("Freeze")] {
      expect crew.bo.send(call) fails e and e.kind is :forbidden
      expect admin.send(call) fails e and e.kind is :forbidden
      expect stranger.send(call) fails e and e.kind is :not_found
      crew.lena.send(call)
    }
  })
}

test "if the owner and the lead both press Start, it's recorded once" {
  play(() => {
    crew = planned()
    (people, call) = ([crew.ann, crew.lena], crew.start("Freeze"))
    replies = tasks.map_index(2, i => people[i].post_call(call))
    expect replies.count(reply => reply.status() == 200) == 1
    expect crew.board().checklist.work.size == 1
  })
}

test "a step isn't started from a screen that has its old instructions" {
  play(() => {
    crew = planned()
    stale = crew.start("Freeze")
    _ = crew.lena.send(crew.change("Freeze", it => it.how_to_do = "Not the payroll host!"))
    expect crew.ann.send(stale) fails e and e.code == "changed_elsewhere"
    expect crew.board().checklist.work.is_empty()
  })
}

// ## Through the page

test "an owner starts and finishes their step, and the next owner gets the button" with test_tabs {
  play(() => {
    crew = planned()
    (anns, bos) = (crew.open(crew.ann, "board"), crew.open(crew.bo, "board"))
    expect words(anns, ".timing, .my-next") == [
      "Start it by Mon 12:20 PM to keep a full retreat possible.",
      "After this, your next job is Switch, at about Mon 10:30 AM.",
    ]
    expect not bos.is_visible(role(:button, "Start")) and not bos.is_visible("Call it off")

    anns.click("Start")
    anns.click("Finish")
    expect anns.is_visible("Finished already?")
    anns.click("Cancel")
    wait(170s)
    anns.click("Finish")
    expect anns.is_visible("Finished already?")
    anns.click("Cancel")
    wait(15s)
    expect words(bos, ".timing")[0].starts_with("Started Mon 9:00 AM · due in 0:26:5")
    expect not bos.is_visible("Finish")
    anns.click("Finish")
    expect becomes_true(5s, () => bos.is_visible(role(:button, "Start")))
    expect words(bos, ".job h2, .job h3") == ["Up next · 2 of 4", "Copy"]
  })
}

test "the board shows every ready and running step, the reader's own first" with test_tabs {
  play(() => {
    crew = side_by_side()
    crew.get_through(["Freeze"])
    (anns, bos, lenas) =
      (crew.open(crew.ann, "board"), crew.open(crew.bo, "board"), crew.open(crew.lena, "board"))
    expect words(bos, ".job h2, .job h3")
      == ["Up next · 3 of 5", "Files", "Up next · 2 of 5", "Mail"]
    expect words(bos, ".timing, .my-next") == [
      "Start it by Mon 11:50 AM to keep a full retreat possible.",
      "Start it by Mon 10:50 AM to keep a full retreat possible.",
      "After these, your next job is Shares, at about Mon 9:40 AM.",
    ]

    bos.click("Start")
    expect becomes_true(
      5s,
      () => words(lenas, ".job h3, .job button") == ["Mail", "Start", "Files", "Finish"],
    )
    anns.click("Start")
    wait(5s)
    expect words(anns, ".job h2, .job h3, .job button")
      == ["Running now · 2 of 5", "Mail", "Finish", "Running now · 3 of 5", "Files"]
    expect words(bos, ".job h3, .job button") == ["Files", "Finish", "Mail"]

    lenas.click(css("article[aria-label=Files] button"))
    expect lenas.is_visible("“Files” has taken less than a tenth of its time.")
    lenas.click("Yes, it's finished")
    expect words(lenas, ".job h3, .job button") == ["Mail", "Finish", "Shares", "Start"]
  })
}

test "Start is off until the start time, and an overrun is shown" with test_tabs {
  play(() => {
    crew = planned(Details { ..merger(), starts_at: monday(9, 1) })
    tab = crew.open(crew.ann, "board")
    expect tab.is_disabled("Start")
      and words(tab, ".timing") == ["It can't start until Mon, Mar 1, 9:01 AM."]
    wait(62s)
    tab.click("Start")
    tab.close()
    wait(42m)
    expect words(crew.open(crew.bo, "board"), ".timing time") == ["0:12:00 over its estimate"]
  })
}

test "a step is started once, with no complaint, whatever the network does" with test_tabs {
  play(() => {
    crew = planned()
    tab = crew.open(crew.ann, "board")
    tab.set_network(each(:lost_request(1), :lost_reply(1), :repeat(5s)))
    tab.click("Start")
    wait(45s)
    expect crew.board().checklist.work.size == 1
    expect tab.is_visible("Finish") and not tab.has_text(css("body"), "already")
  })
}
