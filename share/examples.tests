// The changeover that most tests use. Scenes begin on Monday 2027-03-01, just after 09:00 UTC, so
// it runs from then until 13:00. If all goes to plan:
//
//   step    runs          undo  turning point
//   Freeze   9:00- 9:30   10    12:50
//   Copy     9:30-10:30   40    12:10
//   Switch  10:30-11:45   50    11:20, which this step crosses
//   Check   11:45-12:05    5    11:15
import time
import ./checklist { Checklist, Span, Work }
import ./details { Details }
import ./steps { Step, StepDetails }

pub fn monday(hour: Int, minute: Int) -> Moment {
  (time.parse("2027-03-01T00:00:00Z") else never) + 1h * hour + 1m * minute
}

pub fn merger() -> Details {
  Details {
    name: "One directory",
    first_department: "North",
    second_department: "South",
    starts_at: monday(9, 0),
    reopens_at: monday(13, 0),
  }
}

pub fn four_steps(ann_id: Str, bo_id: Str) -> List<StepDetails> {
  [
    StepDetails { title: "Freeze", owner_id: ann_id, do_minutes: 30, undo_minutes: 10 },
    StepDetails { title: "Copy", owner_id: bo_id, do_minutes: 60, undo_minutes: 40 },
    StepDetails { title: "Switch", owner_id: ann_id, do_minutes: 75, undo_minutes: 50 },
    StepDetails { title: "Check", owner_id: bo_id, do_minutes: 20, undo_minutes: 5 },
  ]
}

pub fn checklist_after(work: [Span]) -> Checklist {
  planned = four_steps("ann", "bo").map(it => Step { id: it.title.lower_ascii(), details: it })
  Checklist { steps: planned, work: from_the_top(planned, work) }
}

// The record of a team that has gone down the list.
pub fn from_the_top(plan: [Step], spans: [Span]) -> List<Work> {
  List.filled_by(spans.size, i => Work {
    step_id: plan[i].id,
    started_at: spans[i].started_at,
    finished_at: spans[i].finished_at,
  })
}
