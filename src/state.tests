// These tests break each rule in `State.rules` on purpose. The mutations never do, so nothing else
// would notice if a rule were weakened or removed.
import ../share/examples { checklist_after, five_steps, merger, monday }
import ../share/checklist { Outcome, Span, Work }
import ../share/steps { Step }
import ./room { plenty }

// Lena leads Ann and Bo.
fn sample(work: [Span] = []) -> Changeover {
  team = Map.of(["lena", "ann", "bo"], id => (Text(id), Side.first))
  Changeover { details: merger(), lead_id: "lena", team, checklist: checklist_after(work) }
}

fn running() -> Span { Span { started_at: monday(8, 0) } }

fn finished() -> Span {
  Span { started_at: monday(8, 0), finished_at: monday(8, 30) }
}

table role_of(user_id: Str) -> Role {
  "admin"          => :admin
  "lena" or "otto" => :lead
  else             => :engineer
}

// Returns the name of the first rule that this change breaks, or "" if it's allowed.
fn broken_by(
  user_id: Str,
  before: State,
  make_edit: fn(edit State, edit saved_state.Tx),
  takes_room: Bool = true,
) -> Text {
  var after = copy before, tx = saved_state.fake_tx(user_id, monday(9, 0), role_of(user_id).rank())
  if takes_room { after.take_room(plenty(), 0) }
  make_edit(edit after, edit tx)
  saved_state.run_rules(before, after, edit tx)
  if tx.broken_rule is some(rule) { "{rule.text()}" } else { "" }
}

fn holding(changeover: Changeover) -> State {
  var saved = State {}
  saved.changeovers.put("1", Private("1", changeover))
  saved
}

// The same, for an edit to one changeover.
fn broken_by_edit(user_id: Str, was: Changeover, make_edit: fn(edit Changeover)) -> Text {
  var now = copy was
  make_edit(edit now)
  now.revision += 1
  kind = if now.team == was.team { Kind.plan } else { Kind.team }
  broken_by(user_id, holding(was), (db, tx) => db.save(edit tx, "1", now, kind, ""))
}

test "only a lead can set someone else's name" {
  expect broken_by(each("ann", "lena"), State {}, (db, _) => db.names.put("ann", "Ann")) == ""
  expect broken_by("bo", State {}, (db, _) => db.names.put("ann", "Ann")).contains("name")
}

test "only an admin can change or remove someone else's name" {
  var before = State {}
  before.names.put("ann", "Ann")
  (user_id, is_removed) = (each("ann", "bo", "lena", "admin"), each(true, false))
  broken = broken_by(user_id, before, (db, _) => {
    if is_removed { db.names.remove("ann") } else { db.names.put("ann", "Zed") }
  })

  expect if user_id is "ann" | "admin" { broken == "" } else { broken.contains("name") }
}

test "only someone with the lead role can set up a changeover, and they lead it" {
  expect broken_by("lena", State {}, (db, tx) => db.save(edit tx, "1", sample(), :plan, "")) == ""
  expect broken_by("otto", State {}, (db, tx) => db.save(edit tx, "1", sample(), :plan, ""))
    .contains("set up")
  under_way = sample([running()])
  expect broken_by("lena", State {}, (db, tx) => db.save(edit tx, "1", under_way, :plan, ""))
    .contains("set up")
  led_by_ann = Changeover { ..sample(), lead_id: "ann" }
  expect broken_by("ann", State {}, (db, tx) => db.save(edit tx, "1", led_by_ann, :plan, ""))
    .contains("set up")
}

test "only the lead or an admin can change the team" {
  expect broken_by_edit(each("lena", "admin"), sample(), it => it.team["cy"] = :first) == ""
  other = each("ann", "otto")
  expect broken_by_edit(other, sample(), it => it.team["cy"] = :first).contains("team")
  expect broken_by_edit(other, sample(), it => it.lead_id = "ann").contains("team")
}

test "a changeover is never deleted, and every change is logged" {
  var larger = sample()
  larger.team["cy"] = :first
  expect broken_by(
    "lena",
    holding(sample()),
    (db, _) => db.changeovers.put("1", Private("1", larger)),
  ).contains("logged")
  deleting = broken_by("lena", holding(sample()), (db, tx) => {
    db.changeovers.remove("1")
    db.add_to_log(edit tx, "1", :plan, "Deleted it")
  })

  expect deleting.contains("never deleted")
}

test "the log is never altered" {
  var before = holding(sample())
  entry = Entry { at: monday(9, 0), author_id: "ann", kind: :note, text: "Oops" }
  before.log.put(("1", "a"), Private("1", entry))
  expect broken_by("admin", before, (db, _) => db.log.remove(("1", "a"))).contains("never altered")
  forged = Private("1", Entry { ..entry, author_id: "bo" })
  expect broken_by("ann", before, (db, _) => db.log.put(("1", "a"), forged))
    .contains("never altered")
}

test "the team writes the log, under their own names" {
  before = holding(sample())
  expect broken_by("ann", before, (db, tx) => db.add_to_log(edit tx, "1", :note, "Hi")) == ""
  expect broken_by("admin", before, (db, tx) => db.add_to_log(edit tx, "1", :team, "Hi")) == ""
  for (user_id, id, kind) in [
    ("otto", "1", Kind.team),
    ("admin", "1", :note),
    ("admin", "2", :team),
  ] {
    expect broken_by(user_id, before, (db, tx) => db.add_to_log(edit tx, id, kind, "Hi"))
      .contains("writes the log")
  }

  entry = Entry { at: monday(9, 0), author_id: "ann", kind: :note, text: "Hi" }
  for forged in [
    Private("1", Entry { ..entry, author_id: "bo" }),
    Private("1", Entry { ..entry, at: monday(8, 0) }),
    Private("2", entry),
  ] {
    expect broken_by("ann", before, (db, _) => db.log.put(("1", "a"), forged))
      .contains("writes the log")
  }
}

test "the team writes the plan, and the lead once work has begun" {
  expect broken_by_edit("ann", sample(), it => it.checklist.steps.swap(2, 3)) == ""
  expect broken_by_edit("lena", sample([running()]), it => it.checklist.steps.swap(2, 3)) == ""
  expect broken_by_edit(each("otto", "admin"), sample(), it => it.checklist.steps.swap(2, 3))
    .contains("plan")
  expect broken_by_edit("ann", sample([running()]), it => it.checklist.steps.swap(2, 3))
    .contains("plan")
}

test "a started step is never removed, moved or renamed" {
  broken = broken_by_edit("lena", sample([finished(), running()]), it => match each(0..4) {
    0 => {
      _ = it.checklist.work.pop()
      _ = it.checklist.steps.remove(1)
    }
    1 => it.checklist.steps.swap(0, 1)
    2 => it.checklist.steps[1].details.title = "Something else"
    else => _ = it.checklist.work.pop()
  })

  expect broken.contains("started step")
}

fn just_started() -> Span { Span { started_at: monday(9, 0) } }

fn start_next(edit changeover: Changeover) {
  step_id = copy changeover.checklist.steps[changeover.checklist.work.size].id
  changeover.checklist.work.push(Work { step_id, started_at: monday(9, 0) })
}

test "only its owner or the lead records a step" {
  was = sample([finished()])
  expect broken_by_edit(each("bo", "lena"), was, it => start_next(edit it)) == ""
  expect broken_by_edit(each("ann", "admin"), was, it => start_next(edit it)).contains("owner")
}

test "work is recorded in turn, as it happens, and for good" {
  was = sample([finished(), running()])
  expect broken_by_edit("lena", was, it => it.checklist.work[1].finished_at = monday(9, 0)) == ""
  broken = broken_by_edit("lena", was, it => match each(0..3) {
    0 => it.checklist.work[1].started_at = monday(9, 0)
    1 => it.checklist.work[1].finished_at = monday(8, 45)
    else => it.checklist.work[0].finished_at = monday(9, 0)
  })

  expect broken.contains("in turn")
}

test "no step starts before all that it waits for has finished" {
  expect broken_by_edit("lena", sample([finished(), running()]), it => start_next(edit it))
    .contains("all that it waits for")
  skipping = Work { step_id: "Switch", started_at: monday(9, 0) }
  expect broken_by_edit("lena", sample([finished()]), it => it.checklist.work.push(skipping))
    .contains("all that it waits for")
}

// Freeze has finished and Files is running, while Mail, which is between them, hasn't started.
fn overlapping() -> Changeover {
  work: List<Work> = [
    Work { step_id: "Freeze", started_at: monday(8, 0), finished_at: monday(8, 30) },
    Work { step_id: "Files", started_at: monday(8, 50) },
  ]

  Changeover { ..sample(), checklist: Checklist { steps: five_steps(), work } }
}

fn start_on(edit changeover: Changeover, step_id: Str) {
  changeover.checklist.work.push(Work { step_id, started_at: monday(9, 0) })
}

test "a ready step starts beside a running one, and only its owner records either" {
  expect broken_by_edit("ann", overlapping(), it => start_on(edit it, "Mail")) == ""
  expect broken_by_edit("bo", overlapping(), it => start_on(edit it, "Mail")).contains("owner")
  expect broken_by_edit("lena", overlapping(), it => start_on(edit it, each("Shares", "Switch")))
    .contains("all that it waits for")

  var both = overlapping()
  start_on(edit both, "Mail")
  expect broken_by_edit("bo", both, it => it.checklist.work[1].finished_at = monday(9, 0)) == ""
  expect broken_by_edit("ann", both, it => it.checklist.work[1].finished_at = monday(9, 0))
    .contains("owner")
  expect broken_by_edit("lena", both, it => it.checklist.work.swap(1, 2)).contains("in turn")
}

// Freeze finished at 8:50 and Files at 8:55. It's now 9:00, and Mail is running.
fn just_finished() -> Changeover {
  var changeover = overlapping()
  changeover.checklist.work[0].finished_at = monday(8, 50)
  changeover.checklist.work[1].finished_at = monday(8, 55)
  start_on(edit changeover, "Mail")
  changeover
}

fn take_back(edit changeover: Changeover, turn: Size) {
  changeover.checklist.work[turn].finished_at = none
  changeover.checklist.work[turn].taken_back += 1
}

test "only its owner or the lead takes back a finish, and only within 10 minutes" {
  var was = just_finished()
  was.checklist.work[1].finished_at = each(monday(8, 50), monday(9, 10))
  expect broken_by_edit(each("bo", "lena"), was, it => take_back(edit it, 1)) == ""
  expect broken_by_edit(each("ann", "admin"), was, it => take_back(edit it, 1)).contains("owner")
  was.checklist.work[1].finished_at = each(monday(8, 50) - 1ms, monday(9, 10) + 1ms)
  expect broken_by_edit("lena", was, it => take_back(edit it, 1)).contains("fresh finish")
}

test "taking back a finish is counted, and changes no start and no other record" {
  broken = broken_by_edit("lena", just_finished(), it => {
    take_back(edit it, 1)
    match each(0..5) {
      0 => it.checklist.work[1].taken_back = 0
      1 => it.checklist.work[1].started_at = monday(9, 0)
      2 => it.checklist.work[2].finished_at = monday(9, 0)
      3 => it.checklist.work.swap(1, 2)
      else => take_back(edit it, 0)
    }
  })

  expect broken.contains("fresh finish")
}

test "a finish stays once a step that waits for it has started, or the lead has decided" {
  var was = just_finished()
  expect broken_by_edit("lena", was, it => take_back(edit it, 0)).contains("fresh finish")
  was.checklist.outcome = each(Outcome.retreat(monday(8, 59)), Outcome.complete(monday(8, 59)))
  expect broken_by_edit("lena", was, it => take_back(edit it, 1)).contains("final")
}

// Mail would end at 10:30 and Files at 12:00, and then there are 60 minutes to undo.
test "a step needs the go-ahead if a running one ends too late" {
  var was = overlapping()
  was.checklist.steps[2].details.do_minutes = 190
  expect broken_by_edit("ann", was, it => start_on(edit it, "Mail")) == ""
  was.checklist.steps[2].details.do_minutes = 191
  expect broken_by_edit("ann", was, it => start_on(edit it, "Mail")).contains("go-ahead")
}

test "a step can move down past a started one, but not up, and a started one keeps its choice" {
  expect broken_by_edit("lena", overlapping(), it => it.checklist.steps.swap(1, 2)) == ""
  broken = broken_by_edit("lena", overlapping(), it => match each(0..2) {
    0 => it.checklist.steps.swap(1, 4)
    else => it.checklist.steps[2].details.waits_for = :no_step
  })

  expect broken.contains("started step")
}

test "a chosen step is above the one that chose it" {
  was = Changeover { ..sample(), checklist: Checklist { steps: five_steps() } }
  broken = broken_by_edit("lena", was, it => match each(0..5) {
    0 => _ = it.checklist.steps.remove(2)
    1 => it.checklist.steps.swap(2, 3)
    2 => it.checklist.steps[1].details.waits_for = :chosen(["Mail"])
    3 => it.checklist.steps[1].details.waits_for = :chosen(["Freeze", "Shares"])
    else => it.checklist.steps[1].details.waits_for = :chosen(["elsewhere"])
  })

  expect broken.contains("chosen step")
}

// Ann's step and then Bo's were finished before the retreat.
fn retreating() -> Changeover {
  var changeover = sample([finished(), finished()])
  changeover.checklist.outcome = :retreat(monday(8, 45))
  changeover
}

test "only the lead decides" {
  expect broken_by_edit("lena", sample(), it => it.checklist.outcome = :retreat(monday(9, 0))) == ""
  broken = broken_by_edit(each("ann", "otto", "admin"), sample(), it => match each(0..2) {
    0 => it.checklist.outcome = :retreat(monday(9, 0))
    else => it.details.reopens_at = monday(23, 0)
  })

  expect broken.contains("only the lead decides")
}

test "a decision is final, and nothing goes forward after it" {
  expect broken_by_edit(each("ann", "lena"), retreating(), it => start_next(edit it))
    .contains("final")
  expect broken_by_edit("lena", retreating(), it => it.checklist.outcome = :undecided)
    .contains("final")
  both_at_once = broken_by_edit("lena", sample(), it => {
    it.checklist.outcome = :retreat(monday(9, 0))
    start_next(edit it)
  })

  expect both_at_once.contains("final")
}

test "a decision is dated now, and complete means all finished" {
  all_done = List.filled(4, finished())
  expect broken_by_edit(
    "lena",
    sample(all_done),
    it => it.checklist.outcome = :complete(monday(9, 0)),
  ) == ""
  for (was, outcome) in [
    (sample(all_done), Outcome.retreat(monday(8, 59))),
    (sample(all_done), Outcome.complete(monday(8, 59))),
    (sample(all_done[..3]), Outcome.complete(monday(9, 0))),
    (sample(all_done[..3] + [running()]), Outcome.complete(monday(9, 0))),
    (Changeover { ..sample(), checklist: Checklist {} }, Outcome.complete(monday(9, 0))),
  ] {
    expect broken_by_edit("lena", was, it => it.checklist.outcome = outcome).contains("dated now")
  }
}

test "the list of steps is fixed by a decision" {
  // The change that calls the retreat can't alter the list either.
  was = each(retreating(), sample([finished(), finished()]))
  broken = broken_by_edit("lena", was, it => {
    it.checklist.outcome = if was.checklist.outcome is :undecided {
      :retreat(monday(9, 0))
    } else {
      was.checklist.outcome
    }

    match each(0..3) {
      0 => it.checklist.steps.push(Step { ..was.checklist.steps[3], id: "another" })
      1 => _ = it.checklist.steps.pop()
      else => it.checklist.steps.swap(2, 3)
    }
  })

  expect broken.contains("list of steps is fixed")
}

test "the order to stop stays with a step's owner at the retreat" {
  var was = sample([running()])
  if each(true, false) { was.checklist.outcome = :retreat(monday(9, 0)) }
  broken = broken_by_edit("lena", was, it => {
    it.checklist.outcome = :retreat(monday(9, 0))
    it.checklist.steps[0].details.owner_id = "bo"
  })

  expect broken.contains("order to stop")
}

test "an estimate can be corrected until the last undo job has finished" {
  var was = retreating()
  was.checklist.undoing = [finished(), running()][..each(0..=2)]
  expect broken_by_edit("lena", was, it => it.checklist.steps[0].details.undo_minutes = 99) == ""
}

type Ending = called_off | rolled_back | completed

fn ended(ending: Ending) -> Changeover {
  (done, undone, outcome) = match ending {
    :called_off => (0, 0, Outcome.retreat(monday(8, 0)))
    :rolled_back => (2, 2, Outcome.retreat(monday(8, 0)))
    :completed => (4, 0, Outcome.complete(monday(8, 45)))
  }

  var changeover = sample(List.filled(done, finished()))
  changeover.checklist.undoing = List.filled(undone, finished())
  changeover.checklist.outcome = outcome
  changeover
}

test "once a changeover is over, only its team and its notes can change" {
  was = ended(each(:called_off, :rolled_back, :completed))
  expect broken_by_edit("lena", was, it => it.team["cy"] = :first) == ""
  expect broken_by("ann", holding(was), (db, tx) => db.add_to_log(edit tx, "1", :note, "Phew"))
    == ""
  broken = broken_by_edit("lena", was, it => match each(0..4) {
    0 => it.details.name = "Something else"
    1 => it.details.reopens_at = monday(23, 0)
    2 => it.checklist.steps[0].details.undo_minutes = 99
    else => it.checklist.has_go_ahead = true
  })

  expect broken.contains("is over")
}

test "undo jobs are only done in a retreat, by their owners" {
  expect broken_by_edit("bo", retreating(), it => it.checklist.undoing.push(just_started())) == ""
  expect broken_by_edit("ann", retreating(), it => it.checklist.undoing.push(just_started()))
    .contains("owner")
  expect broken_by_edit(
    "lena",
    sample([finished()]),
    it => it.checklist.undoing.push(just_started()),
  ).contains("in a retreat")
}

// Copy takes 60 minutes, and then there are 50 to undo.
test "a step that would cross needs the go-ahead, which only the lead gives" {
  var was = sample([finished()])
  was.details.reopens_at = monday(10, 50)
  expect broken_by_edit("bo", was, it => start_next(edit it)) == ""
  was.details.reopens_at = monday(10, 49)
  expect broken_by_edit("lena", was, it => start_next(edit it)).contains("go-ahead")
  expect broken_by_edit("bo", was, it => it.checklist.has_go_ahead = true).contains("only the lead")
  was.checklist.has_go_ahead = true
  expect broken_by_edit("bo", was, it => start_next(edit it)) == ""
}

test "no step starts before the start time, which is fixed once one has" {
  var was = sample()
  was.details.starts_at = monday(9, 0) + 1ms
  expect broken_by_edit("ann", was, it => start_next(edit it)).contains("before the start time")
  expect broken_by_edit("lena", was, it => it.details.starts_at = monday(7, 0)) == ""
  expect broken_by_edit("lena", sample([running()]), it => it.details.starts_at = monday(7, 0))
    .contains("work fixes the start")
}

test "a new reopening is ahead, and ends the go-ahead" {
  var was = sample([running()])
  expect broken_by_edit("lena", was, it => it.details.reopens_at = monday(9, 1)) == ""
  was.details.starts_at = monday(8, 0)
  expect broken_by_edit("lena", was, it => it.details.reopens_at = monday(9, 0))
    .contains("a new reopening")
  was.checklist.has_go_ahead = true
  expect broken_by_edit("lena", was, it => it.details.reopens_at = monday(9, 1))
    .contains("a new reopening")
}

// Copy takes 60 minutes and then there are 50 to undo, so it crosses.
fn going_ahead() -> Changeover {
  var changeover = sample([finished()])
  changeover.details.reopens_at = monday(10, 49)
  changeover.checklist.has_go_ahead = true
  changeover
}

test "a go-ahead ends with a step that fits, and outlasts one that crosses" {
  var was = going_ahead()
  (fits, stands) = (each(true, false), each(true, false))
  if fits { was.details.reopens_at = monday(10, 50) }
  broken = broken_by_edit("bo", was, it => {
    start_next(edit it)
    it.checklist.has_go_ahead = stands
  })

  expect if fits == stands { broken.contains("one that fits ends it") } else { broken == "" }
}

test "a new plan, time or lead ends the go-ahead, and gets a new revision" {
  var was = going_ahead()
  was.checklist.work = []
  var now = copy was
  match each(0..6) {
    0 => now.checklist.steps.swap(2, 3)
    1 => _ = now.checklist.steps.pop()
    2 => now.checklist.steps[3].details.how_to_undo = "Restore it."
    3 => now.details.starts_at = monday(8, 0)
    4 => now.details.reopens_at = monday(11, 0)
    else => now.lead_id = "ann"
  }

  expect broken_by_edit("lena", was, it => it = copy now).contains("go-ahead")
  now.checklist.has_go_ahead = false
  expect broken_by_edit("lena", was, it => it = copy now) == ""
  expect broken_by("lena", holding(was), (db, tx) => db.save(edit tx, "1", now, :plan, ""))
    .contains("new revision")
}

test "only the lead withdraws a go-ahead" {
  var now = going_ahead()
  now.checklist.has_go_ahead = false
  user_id = each("lena", "bo")
  broken = broken_by(
    user_id,
    holding(going_ahead()),
    (db, tx) => db.save(edit tx, "1", now, :decision, ""),
  )
  expect broken == if user_id == "lena" { "" } else { "only the lead decides" }
}

test "changeovers, plans and notes only grow if there's room, and a retreat needs none" {
  var now = sample()
  (id, kind, needs_room) = each(
    ("2", Kind.plan, true),
    ("1", Kind.plan, true),
    ("1", Kind.note, true),
    ("1", Kind.decision, false),
  )
  if kind is :plan { now.checklist.steps[0].details.how_to_do = "Lock it." }
  if kind is :decision { now.checklist.outcome = :retreat(monday(9, 0)) }
  now.revision += 1
  broken = broken_by(
    "lena",
    holding(sample()),
    (db, tx) => db.save(edit tx, id, now, kind, ""),
    takes_room: false,
  )
  expect if needs_room { broken.contains("room") } else { broken == "" }
}

test "new minutes need no room once work has begun, unless something else changes too" {
  was = sample([running()][..each(0, 1)])
  var now = copy was
  now.checklist.steps[0].details.undo_minutes = 120
  now.checklist.steps[2].details.do_minutes = 7
  other = each(0..5)
  match other {
    0 => {}
    1 => now.checklist.steps[0].details.how_to_undo = "Unlock it."
    2 => now.checklist.steps[3].details.owner_id = "ann"
    3 => now.checklist.steps.swap(2, 3)
    else => _ = now.checklist.steps.pop()
  }

  now.revision += 1
  broken = broken_by(
    "lena",
    holding(was),
    (db, tx) => db.save(edit tx, "1", now, :plan, ""),
    takes_room: false,
  )
  is_correction = other == 0 and not was.checklist.work.is_empty()
  expect if is_correction { broken == "" } else { broken.contains("room") }
}
