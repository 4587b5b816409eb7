// Who is told to stop a step that was running when a retreat was called. share/examples.tests has
// the plans.
import test_tabs { css }
import server/scenarios { kill, start, wait }
import ./changeovers
import ./main { play }
import ./scenes {
  Crew, both_running, end_of_work, planned, refusal, running_shares, turning_point, words,
}
import ./team

with scenarios, test_tabs

fn notice(title: Str, order: Str) -> Text {
  "“{title}” was running when the retreat was called. {order}"
}

test "an engineer is told to stop their step, and undoes it" {
  play(() => {
    crew = planned()
    crew.ann.send(crew.start("Freeze"))
    crew.lena.send(crew.retreat())
    tab = crew.open(crew.ann, "board")
    expect tab.has_text(css(".job"), "Stop it now.")
    tab.click("Start undoing")
    wait(2m)
    tab.click("Finish undoing")
    expect tab.is_visible("Everything was undone")
    expect words(tab, ".outlook p")[..3]
      == ["Mon 9:02 AM", "3h 57m before reopening", "1 of 1 undo job finished."]
  })
}

test "every running step's owner is told to stop, until its undo job starts" {
  shares_finishes = each(true, false)
  play(() => {
    crew = running_shares()
    wait(if shares_finishes { 35m } else { 10m }, jumps: 1)
    if shares_finishes { crew.bo.send(crew.finish("Shares")) }
    crew.lena.send(crew.retreat())
    (anns, bos) = (crew.open(crew.ann, "board"), crew.open(crew.bo, "board"))
    expect words(anns, ".figure") == [if shares_finishes { "Mon 12:00 PM" } else { "Mon 11:35 AM" }]
    expect words(anns, ".timeline b")
      == ["Undo: Shares", "Undo: Mail", "Undo: Files", "Undo: Freeze"]
    expect words(anns, ".timeline .step-number") == ["4", "2", "3", "1"]

    stop_mail = notice("Mail", "Stop it now.")
    expect words(anns, ".job .alert")[0] == stop_mail and not anns.is_visible("Start undoing")
    turn = if shares_finishes { "11:00" } else { "10:35" }
    expect words(anns, ".my-next")
      == ["After this, your next job is undoing Mail, at about Mon {turn} AM."]
    told: List<Text> = [notice("Shares", "Stop it now."), notice("Mail", "Ann has to stop it now.")]
    expect words(bos, ".job .alert") == told[if shares_finishes { 1 } else { 0 }..]

    bos.click("Start undoing")
    crew.bo.send(crew.finish_undo("Shares"))
    wait(5s)
    expect words(anns, ".job .alert") == [stop_mail]
    anns.click("Start undoing")
    expect words(anns, ".job .alert").is_empty()
  })
}

test "a step that's taken back keeps its place in a retreat, and its owner is told to stop" {
  play(() => {
    crew = both_running("Files")
    wait(40m, jumps: 1)
    crew.bo.send(crew.finish("Files"))
    wait(5m)
    bos = crew.open(crew.bo, "board")
    bos.click("Not finished yet")
    expect words(bos, ".timing time")[0] == "0:10:00 over its estimate"
    expect words(bos, ".timeline li time")[3..]
      == ["Mon 10:20 AM – 10:50 AM", "Mon 11:05 AM – 11:50 AM"]
    expect turning_point(bos) == "Mon 12:00 PM" and end_of_work(bos) == "The work ends Mon 11:50 AM"

    wait(5m)
    crew.lena.send(crew.retreat())
    anns = crew.open(crew.ann, "board")
    wait(5s)
    expect words(bos, ".timeline b") == ["Undo: Mail", "Undo: Files", "Undo: Freeze"]
    expect words(bos, ".figure") == ["Mon 11:25 AM"]
    for (tab, title) in [(anns, "Mail"), (bos, "Files")] {
      expect words(tab, ".job .alert")[0] == notice(title, "Stop it now.")
    }

    expect words(bos, ".my-next")
      == ["After this, your next job is undoing Files, at about Mon 10:55 AM."]
  })
}

// ## A step that's given away

// Ann has been running Mail since 9:30, and Bo has been running Files since 9:35. Lena has called a
// retreat at 10:00, and given Mail to Bo at 10:01.
fn mail_given_away() -> Crew {
  crew = both_running("Mail")
  wait(25m, jumps: 1)
  crew.lena.send(crew.retreat())
  wait(1m)
  _ = crew.lena.send(crew.change("Mail", it => it.owner_id = crew.bo_id))
  crew
}

test "the order to stop stays with Ann when her undo job is given to Bo" {
  play(() => {
    crew = mail_given_away()
    (anns, bos, lenas) =
      (crew.open(crew.ann, "board"), crew.open(crew.bo, "board"), crew.open(crew.lena, "board"))
    (mail, files) =
      (notice("Mail", "Ann has to stop it now."), notice("Files", "Bo has to stop it now."))
    for round in 0..3 {
      if round == 2 {
        kill()
        start([])
      }

      if round > 0 {
        for tab in [anns, bos, lenas] { tab.reload() }
      }

      expect words(anns, ".job .alert") == [notice("Mail", "Stop it now."), files]
      expect words(bos, ".job .alert") == [notice("Files", "Stop it now."), mail]
      expect words(lenas, ".job .alert") == [files, mail]
    }

    for call in [crew.start_undo("Files"), crew.finish_undo("Files")] { crew.bo.send(call) }
    expect refusal(crew.ann, crew.start_undo("Mail")).starts_with("Only this step's owner")
    wait(5s)
    expect words(anns, ".job [role=alert]") == [notice("Mail", "Stop it now.")]
    bos.click("Start undoing")
    wait(5s)
    for tab in [anns, bos, lenas] { expect tab.count(css(".job .alert")) == 0 }
  })
}

test "Bo is told to stop Mail if he was given it before the retreat" {
  play(() => {
    crew = both_running("Mail")
    wait(15m, jumps: 1)
    _ = crew.lena.send(crew.change("Mail", it => it.owner_id = crew.bo_id))
    wait(10m, jumps: 1)
    crew.lena.send(crew.retreat())
    expect words(crew.open(crew.bo, "board"), ".job .alert")
      == ["Files", "Mail"].map(title => notice(title, "Stop it now."))
    expect words(crew.open(crew.ann, "board"), ".job .alert")
      == ["Files", "Mail"].map(title => notice(title, "Bo has to stop it now."))
  })
}

test "nobody is named once whoever was running a step has left the team" {
  play(() => {
    crew = mail_given_away()
    for title in ["Freeze", "Switch"] {
      _ = crew.lena.send(crew.change(title, it => it.owner_id = crew.bo_id))
    }

    crew.lena.send(Server.team.remove(crew.id, crew.ann_id))
    for person in [crew.bo, crew.lena] {
      expect words(crew.open(person, "board"), ".job .alert")[1]
        == notice("Mail", "Whoever was running it has to stop it now.")
    }
  })
}

test "the order stays with Ann however often the step is given away, and if she comes back" {
  play(() => {
    crew = mail_given_away()
    tab = crew.open(crew.lena, "board")
    for owner_id in [crew.lena_id, crew.ann_id, crew.bo_id] {
      _ = crew.lena.send(crew.change("Mail", it => it.owner_id = owner_id))
      wait(5s)
      expect words(tab, ".job .alert")[1] == notice("Mail", "Ann has to stop it now.")
    }

    for title in ["Freeze", "Switch"] {
      _ = crew.lena.send(crew.change(title, it => it.owner_id = crew.bo_id))
    }

    crew.lena.send(Server.team.remove(crew.id, crew.ann_id))
    crew.lena.send(Server.team.place(crew.id, crew.ann_id, :second))
    expect words(crew.open(crew.ann, "board"), ".job .alert")[0] == notice("Mail", "Stop it now.")
  })
}

test "a copy's retreat goes by the copy's owners" {
  play(() => {
    original = mail_given_away()
    copying = Server.changeovers.create_from(original.id, original.board().details)
    crew = Crew { ..original, id: original.lena.send(copying) }
    crew.get_through(["Freeze"])
    for call in [crew.start("Mail"), crew.retreat()] { crew.lena.send(call) }
    expect words(crew.open(crew.bo, "board"), ".job .alert") == [notice("Mail", "Stop it now.")]
  })
}
