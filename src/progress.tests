import ../share/examples { checklist_after, merger, monday }
import ../share/forecast

// If they didn't, a step could be refused while the lead had no button to let it go.
test "the server, the Start button and the lead's card agree on when a step is held" {
  count = each(0..4)
  done = Span { started_at: monday(9, 0), finished_at: monday(9, 0) }
  var checklist = checklist_after(List.filled(count, done))
  start_by = [monday(12, 20), monday(11, 10), monday(10, 5), monday(10, 55)][count]
  expect checklist.latest_start(monday(13, 0)) == start_by

  is_late = each(false, true)
  now = if is_late { start_by + 1ms } else { start_by }
  legs = forecast.carrying_on(checklist, merger(), now)
  expect (forecast.held_step(checklist, legs, monday(13, 0)) is not none) == is_late
  expect (start_step(edit checklist, count, merger(), now) fails _) == is_late
}
