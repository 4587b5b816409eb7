import ../share/examples { checklist_after, merger, monday }
import ../share/weekends { Event, Plan, Weekend }

// If they didn't, a step could be refused while the lead had no button to let it go.
test "the server, the Start button and the lead's card agree on when a step is held" {
  count = each(0..4)
  done = Span { started_at: monday(9, 0), finished_at: monday(9, 0) }
  var checklist = checklist_after(List.filled(count, done))
  start_by = [monday(12, 20), monday(11, 10), monday(10, 5), monday(10, 55)][count]
  expect checklist.latest_start(checklist.steps[count], monday(13, 0)) == start_by

  is_late = each(false, true)
  now = if is_late { start_by + 1ms } else { start_by }
  expect (forecast.held_step(checklist, merger(), now) is not none) == is_late
  expect (start_step(edit checklist, count, merger(), now) fails _) == is_late
}

// Copy is due at 10:00, and Switch has to start by 10:05.
test "a step is held as soon as the running one has overrun too far, and until the go-ahead" {
  var checklist = checklist_after([
    Span { started_at: monday(9, 0), finished_at: monday(9, 0) },
    Span { started_at: monday(9, 0) },
  ])
  expect held_id(checklist, monday(9, 30)) is none and held_id(checklist, monday(10, 5)) is none
  too_late = monday(10, 5) + 1ms
  expect held_id(checklist, too_late) == "Switch"

  finish_step(edit checklist, "Copy", too_late)
  expect start_step(edit checklist, 2, merger(), too_late) fails _
  checklist.has_go_ahead = true
  expect held_id(checklist, too_late) is none
  expect start_step(edit checklist, 2, merger(), too_late) succeeds
}

// Here Copy is due at 10:30.
test "a held step is let go if the running one finishes early enough" {
  var checklist = checklist_after([
    Span { started_at: monday(9, 0), finished_at: monday(9, 30) },
    Span { started_at: monday(9, 30) },
  ])
  expect held_id(checklist, monday(10, 5)) == "Switch"
  finish_step(edit checklist, "Copy", monday(10, 5))
  expect held_id(checklist, monday(10, 5)) is none
  expect start_step(edit checklist, 2, merger(), monday(10, 5)) succeeds
}

test "a finish can be taken back exactly 10 minutes from it, on either side, and no further" {
  var checklist = checklist_after([Span { started_at: monday(9, 0), finished_at: monday(9, 10) }])
  (seen, tick) = (copy checklist.work[0], 1ms / 1_000)
  (now, is_accepted) = each(
    (monday(9, 20), true),
    (monday(9, 20) + tick, false),
    (monday(9, 20) + 1s, false),
    (monday(9, 0), true),
    (monday(9, 0) - tick, false),
  )
  expect (take_back_finish(edit checklist, seen, now) succeeds) == is_accepted
}

fn held_id(checklist: Checklist, now: Moment) -> Text? {
  forecast.held_step(checklist, merger(), now)?.slot.step.id
}

test "Start is accepted just when the model says, whatever has happened so far" (
  plan: Plan,
  events: List<Event>,
) {
  var weekend = Weekend(plan)
  for event in events {
    weekend.apply(event)
    (details, now) = (weekend.details(), weekend.now())
    for position, step in weekend.checklist().steps {
      is_its_turn = weekend.is_ready(position) and now >= details.starts_at
      fits = is_its_turn and not weekend.needs_go_ahead(position)
      var checklist = weekend.checklist()
      start_by = checklist.latest_start(step, details.reopens_at)
      if is_its_turn { expect fits == (start_by is some(at) and now <= at) }
      expect (start_step(edit checklist, position, details, now) succeeds) == fits

      checklist = Checklist { ..weekend.checklist(), has_go_ahead: true }
      expect (start_step(edit checklist, position, details, now) succeeds) == is_its_turn
      expect checklist.has_go_ahead == not fits
    }
  }
}

test "a finish is taken back just when the model says, from a screen of any age" (
  plan: Plan,
  events: List<Event>,
) {
  var weekend = Weekend(plan), ever_seen = List<Work>()
  for event in events {
    weekend.apply(event)
    was = weekend.checklist()
    ever_seen.append(was.work.filter(record => not ever_seen.has(record)))
    for seen in ever_seen {
      var checklist = copy was
      is_fair = was.work.find(seen) is some(turn) and weekend.can_take_back(turn)
      expect (take_back_finish(edit checklist, seen, weekend.now()) succeeds) == is_fair
      expect checklist.finished_count(:forward)
        == was.finished_count(:forward) - if is_fair { 1 } else { 0 }
    }
  }
}
