// Who is told to stop a step that was running when a retreat was called. share/examples.tests has
// the plan of five steps.
import test_tabs { css }
import server/scenarios { kill, start, wait }
import ./changeovers
import ./main { play }
import ./scenes { Crew, refusal, side_by_side, words }
import ./team

with scenarios, test_tabs

// It's 9:50. Ann has been running Mail since 9:30, and Bo has been running Files since 9:35.
fn both_running() -> Crew {
  crew = side_by_side()
  crew.ann.send(crew.start("Freeze"))
  wait(30m, jumps: 1)
  for call in [crew.finish("Freeze"), crew.start("Mail")] { crew.ann.send(call) }
  wait(5m, jumps: 1)
  crew.bo.send(crew.start("Files"))
  wait(15m, jumps: 1)
  crew
}

// Lena has called a retreat at 10:00, and given Mail to Bo at 10:01.
fn mail_given_away() -> Crew {
  crew = both_running()
  wait(10m, jumps: 1)
  crew.lena.send(crew.retreat())
  wait(1m)
  _ = crew.lena.send(crew.change("Mail", it => it.owner_id = crew.bo_id))
  crew
}

fn notice(title: Str, order: Str) -> Text {
  "“{title}” was running when the retreat was called. {order}"
}

test "the order to stop stays with Ann when her undo job is given to Bo" {
  play(() => {
    crew = mail_given_away()
    (anns, bos, lenas) =
      (crew.open(crew.ann, "board"), crew.open(crew.bo, "board"), crew.open(crew.lena, "board"))
    (mail, files) =
      (notice("Mail", "Ann has to stop it now."), notice("Files", "Bo has to stop it now."))
    for round in 0..3 {
      if round == 2 {
        kill()
        start([])
      }

      if round > 0 {
        for tab in [anns, bos, lenas] { tab.reload() }
      }

      expect words(anns, ".job .alert") == [notice("Mail", "Stop it now."), files]
      expect words(bos, ".job .alert") == [notice("Files", "Stop it now."), mail]
      expect words(lenas, ".job .alert") == [files, mail]
    }

    for call in [crew.start_undo("Files"), crew.finish_undo("Files")] { crew.bo.send(call) }
    expect refusal(crew.ann, crew.start_undo("Mail")).starts_with("Only this step's owner")
    wait(5s)
    expect words(anns, ".job [role=alert]") == [notice("Mail", "Stop it now.")]
    bos.click("Start undoing")
    wait(5s)
    for tab in [anns, bos, lenas] { expect tab.count(css(".job .alert")) == 0 }
  })
}

test "Bo is told to stop Mail if he was given it before the retreat" {
  play(() => {
    crew = both_running()
    _ = crew.lena.send(crew.change("Mail", it => it.owner_id = crew.bo_id))
    wait(10m, jumps: 1)
    crew.lena.send(crew.retreat())
    expect words(crew.open(crew.bo, "board"), ".job .alert")
      == ["Files", "Mail"].map(title => notice(title, "Stop it now."))
    expect words(crew.open(crew.ann, "board"), ".job .alert")
      == ["Files", "Mail"].map(title => notice(title, "Bo has to stop it now."))
  })
}

test "nobody is named once whoever was running a step has left the team" {
  play(() => {
    crew = mail_given_away()
    for title in ["Freeze", "Switch"] {
      _ = crew.lena.send(crew.change(title, it => it.owner_id = crew.bo_id))
    }

    crew.lena.send(Server.team.remove(crew.id, crew.ann_id))
    for person in [crew.bo, crew.lena] {
      expect words(crew.open(person, "board"), ".job .alert")[1]
        == notice("Mail", "Whoever was running it has to stop it now.")
    }
  })
}

test "the order stays with Ann however often the step is given away, and if she comes back" {
  play(() => {
    crew = mail_given_away()
    tab = crew.open(crew.lena, "board")
    for owner_id in [crew.lena_id, crew.ann_id, crew.bo_id] {
      _ = crew.lena.send(crew.change("Mail", it => it.owner_id = owner_id))
      wait(5s)
      expect words(tab, ".job .alert")[1] == notice("Mail", "Ann has to stop it now.")
    }

    for title in ["Freeze", "Switch"] {
      _ = crew.lena.send(crew.change(title, it => it.owner_id = crew.bo_id))
    }

    crew.lena.send(Server.team.remove(crew.id, crew.ann_id))
    crew.lena.send(Server.team.place(crew.id, crew.ann_id, :second))
    expect words(crew.open(crew.ann, "board"), ".job .alert")[0] == notice("Mail", "Stop it now.")
  })
}

test "a copy's retreat goes by the copy's owners" {
  play(() => {
    original = mail_given_away()
    copying = Server.changeovers.create_from(original.id, original.board().details)
    crew = Crew { ..original, id: original.lena.send(copying) }
    crew.get_through(["Freeze"])
    for call in [crew.start("Mail"), crew.retreat()] { crew.lena.send(call) }
    expect words(crew.open(crew.bo, "board"), ".job .alert") == [notice("Mail", "Stop it now.")]
  })
}
