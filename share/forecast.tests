import ./checklist { Work }
import ./examples { checklist_after, five_steps, from_the_top, merger, monday, step }
import ./steps { StepDetails }
import ./weekends { Event, Plan, Row, Weekend }

fn ends(slots: [Slot]) -> List<Moment> { slots.map(slot => slot.ends_at) }

fn crossing_at(
  checklist: Checklist,
  now: Moment,
  reopens_at: Moment = monday(13, 0),
) -> (Text, Moment)? {
  found = try crossing(carrying_on(checklist, merger(), now), reopens_at)
  (found.leg.slot.step.id, found.at)
}

test "before the start time, the plan is laid out from the start time" {
  legs = carrying_on(checklist_after([]), merger(), monday(2, 0))
  expect ends(legs.map(leg => leg.slot))
    == [monday(9, 30), monday(10, 30), monday(11, 45), monday(12, 5)]
  expect legs.map(leg => leg.back_at())
    == [monday(9, 40), monday(11, 20), monday(13, 25), monday(13, 50)]
  expect crossing_at(checklist_after([]), monday(2, 0)) == ("Switch", monday(11, 20))
}

test "as a step overruns, the crossing moves to an earlier step" {
  checklist = checklist_after([Span { started_at: monday(9, 0) }])
  expect crossing_at(checklist, monday(9, 45)) == ("Switch", monday(11, 20))
  expect crossing_at(checklist, monday(11, 10)) == ("Switch", monday(12, 10))
  expect crossing_at(checklist, monday(11, 11)) == ("Copy", monday(12, 10))
  expect crossing_at(checklist, monday(12, 51)) == ("Freeze", monday(12, 50))
}

test "a step that finishes early wins time, and standing idle loses it again" {
  checklist = checklist_after([Span { started_at: monday(9, 0), finished_at: monday(9, 5) }])
  expect crossing_at(checklist, monday(9, 5)) == ("Check", monday(11, 20))
  expect crossing_at(checklist, monday(9, 6)) == ("Switch", monday(11, 20))
}

test "the forecast turning point doesn't follow an idle team past the real one" {
  checklist = checklist_after([Span { started_at: monday(9, 0), finished_at: monday(9, 30) }])
  expect crossing_at(checklist, monday(12, 49)) == ("Copy", monday(12, 49))
  expect crossing_at(checklist, monday(12, 55)) == ("Copy", monday(12, 50))
}

test "a time that was recorded by a fast clock doesn't put off the turning point" {
  var checklist = checklist_after([
    Span { started_at: monday(12, 0), finished_at: monday(12, 30) },
    Span { started_at: monday(9, 30) },
  ])
  expect crossing_at(checklist, monday(9, 45)) == ("Switch", monday(11, 20))

  // By its record, Freeze now ended too late. The time to turn back is no different.
  checklist.work[0].finished_at = monday(12, 55)
  expect crossing_at(checklist, monday(9, 45)) == ("Freeze", monday(11, 20))
}

test "a retreat that ends exactly at the reopening still fits" {
  expect crossing_at(checklist_after([]), monday(9, 0), monday(13, 50)) is none
  expect crossing_at(checklist_after([]), monday(9, 0), monday(13, 49)) == ("Check", monday(12, 4))
}

test "an empty plan has nothing to cross or to undo" {
  expect crossing_at(Checklist {}, monday(14, 0)) is none
  expect retreat_ends_at(Checklist {}, monday(14, 0)) == monday(14, 0)
}

test "a retreat's end slips while an undo job overruns" {
  var checklist = checklist_after(List.filled(2, Span { started_at: monday(9, 0) }))
  expect ends(retreat(checklist, monday(10, 0))) == [monday(10, 40), monday(10, 50)]
  checklist.undoing.push(Span { started_at: monday(10, 5) })
  expect ends(retreat(checklist, monday(10, 30))) == [monday(10, 45), monday(10, 55)]
  expect ends(retreat(checklist, monday(11, 0))) == [monday(11, 0), monday(11, 10)]
}

// The model plays the weekend a minute at a time, and stops when another minute's work would leave
// too little time to undo. It returns that step's position and that minute.
fn play_by_minutes(plan: [Step], minutes_to_reopening: Int) -> (Int, Moment)? {
  var minute = 0, owed = 0
  for position, Step { details, .. } in plan {
    owed += details.undo_minutes
    for _ in 0..details.do_minutes {
      if minute + 1 + owed > minutes_to_reopening { return (position, monday(9, minute)) }
      minute += 1
    }
  }

  none
}

fn plan_of(minutes: [(u8, u8)]) -> List<Step> {
  List.filled_by(minutes.size, i => Step {
    id: "{i}",
    details: StepDetails {
      title: "Step",
      owner_id: "",
      do_minutes: Int(minutes[i].0) + 1,
      undo_minutes: minutes[i].1,
    },
  })
}

test "the crossing agrees with playing each minute" (minutes: List<(u8, u8)>, tens: u8) {
  checklist = Checklist { steps: plan_of(minutes) }
  found = crossing(carrying_on(checklist, merger(), monday(9, 0)), monday(9, Int(tens) * 10))
  expect found.map(it => (Int(it.leg.position), it.at))
    == play_by_minutes(checklist.steps, Int(tens) * 10)
}

test "a retreat at the turning point ends on time, and a later one doesn't" (
  minutes: List<(u8, u8)>,
  started: u8,
) {
  work = List.filled(Int(started) % (minutes.size + 1), Span { started_at: monday(9, 0) })
  checklist = Checklist { steps: plan_of(minutes), work: from_the_top(plan_of(minutes), work) }
  last_time = checklist.turning_point(monday(13, 0))
  expect retreat_ends_at(checklist, last_time) == monday(13, 0)
  expect retreat_ends_at(checklist, last_time + 1s) > monday(13, 0)
}

// ## Side by side

fn runs(checklist: Checklist, now: Moment) -> List<(Moment, Moment)> {
  lay_out(checklist, merger(), now).map(slot => (slot.starts_at, slot.ends_at))
}

test "steps that don't wait for each other overlap" {
  checklist = Checklist { steps: five_steps() }
  expect runs(checklist, monday(9, 0)) == [
    (monday(9, 0), monday(9, 30)),
    (monday(9, 30), monday(11, 0)),
    (monday(9, 30), monday(10, 10)),
    (monday(10, 10), monday(10, 40)),
    (monday(11, 0), monday(11, 45)),
  ]
  expect time_to_do(checklist.steps, merger()) == 2h + 45m
  expect crossing_at(checklist, monday(9, 0)) == ("Switch", monday(11, 20))
}

test "if every step waits for all above it, they follow one another" {
  var checklist = Checklist { steps: five_steps() }
  for edit it in checklist.steps { it.details.waits_for = :all_above }
  expect runs(checklist, monday(9, 0))[4].1 == monday(12, 55)
  expect crossing_at(checklist, monday(9, 0)) == ("Shares", monday(11, 45))
}

test "forty 70-minute steps take half as long when two departments work side by side" {
  plan = List.filled_by(40, i => {
    step("{i}", "", 70, 0, waits_for: if i < 2 { :no_step } else { :chosen(["{i - 2}"]) })
  })

  expect time_to_do(plan, merger()) == 23h + 20m and time_to_do([], merger()) == 0s
}

test "a step that overruns holds up just those that wait for it" {
  work: List<Work> = [
    Work { step_id: "Freeze", started_at: monday(9, 0), finished_at: monday(9, 30) },
    Work { step_id: "Files", started_at: monday(9, 30) },
    Work { step_id: "Mail", started_at: monday(9, 35) },
  ]

  checklist = Checklist { steps: five_steps(), work }
  expect checklist.turning_point(monday(13, 0)) == monday(12, 0)
  expect runs(checklist, monday(10, 50))[1..] == [
    (monday(9, 35), monday(11, 5)),
    (monday(9, 30), monday(10, 50)),
    (monday(10, 50), monday(11, 20)),
    (monday(11, 20), monday(12, 5)),
  ]
}

// ## In mid-weekend

fn row(slot: Slot) -> Row { (slot.step.id, slot.status, slot.starts_at, slot.ends_at) }

test "the forecast agrees with the model, whatever has happened so far" (
  plan: Plan,
  events: List<Event>,
) {
  var weekend = Weekend(plan)
  for event in events {
    weekend.apply(event)
    legs = carrying_on(weekend.checklist(), weekend.details(), weekend.now())
    expect legs.map(leg => row(leg.slot)) == weekend.step_rows()
    found = crossing(legs, weekend.details().reopens_at)
    expect found.map(it => (Int(it.leg.position), it.leg.ends_last != it.leg.position, it.at))
      == weekend.crossing()
    expect last_time_to_turn_back(legs, weekend.details().reopens_at)
      == weekend.last_time_to_turn_back()
    expect retreat(weekend.checklist(), weekend.now()).map(row) == weekend.undo_rows()
    held = held_step(weekend.checklist(), weekend.details(), weekend.now())
    expect held.map(leg => Int(leg.position)) == weekend.asked_about()
    slots = lay_out(weekend.checklist(), weekend.details(), weekend.now())
    for i in 0..slots.size { expect is_ready(slots, i) == weekend.is_ready(i) }
  }
}

test "the undo jobs agree with the model, all through a retreat" (
  plan: Plan,
  going: List<Event>,
  returning: List<Event>,
) {
  var weekend = Weekend(plan)
  for event in going { weekend.apply(event) }
  weekend.call_retreat()
  for event in returning {
    weekend.apply(event)
    rows = weekend.undo_rows()
    expect retreat(weekend.checklist(), weekend.now()).map(row) == rows
    expect retreat_ends_at(weekend.checklist(), weekend.now())
      == (rows.last()?.3 else weekend.now())
  }
}
