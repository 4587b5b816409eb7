// The changeover that most tests use. Scenes begin on Monday 2027-03-01, just after 09:00 UTC, so
// it runs from then until 13:00. If all goes to plan:
//
//   step    runs          undo  turning point
//   Freeze   9:00- 9:30   10    12:50
//   Copy     9:30-10:30   40    12:10
//   Switch  10:30-11:45   50    11:20, which this step crosses
//   Check   11:45-12:05    5    11:15
import time
import ./checklist { Checklist, Span, Work }
import ./details { Details }
import ./steps { Step, StepDetails, StepIds, Waits }

pub fn monday(hour: Int, minute: Int) -> Moment {
  (time.parse("2027-03-01T00:00:00Z") else never) + 1h * hour + 1m * minute
}

pub fn merger() -> Details {
  Details {
    name: "One directory",
    first_department: "North",
    second_department: "South",
    starts_at: monday(9, 0),
    reopens_at: monday(13, 0),
  }
}

pub fn four_steps(ann_id: Str, bo_id: Str) -> List<StepDetails> {
  [
    StepDetails { title: "Freeze", owner_id: ann_id, do_minutes: 30, undo_minutes: 10 },
    StepDetails { title: "Copy", owner_id: bo_id, do_minutes: 60, undo_minutes: 40 },
    StepDetails { title: "Switch", owner_id: ann_id, do_minutes: 75, undo_minutes: 50 },
    StepDetails { title: "Check", owner_id: bo_id, do_minutes: 20, undo_minutes: 5 },
  ]
}

pub fn checklist_after(work: [Span]) -> Checklist {
  planned = four_steps("ann", "bo").map(it => Step { id: it.title.lower_ascii(), details: it })
  Checklist { steps: planned, work: from_the_top(planned, work) }
}

// The record of a team that has gone down the list.
pub fn from_the_top(plan: [Step], spans: [Span]) -> List<Work> {
  List.filled_by(spans.size, i => Work {
    step_id: plan[i].id,
    started_at: spans[i].started_at,
    finished_at: spans[i].finished_at,
  })
}

// A plan that two departments can work on side by side, between the same times. If all goes well:
//
//   step    waits for     runs          undo
//   Freeze  all above      9:00- 9:30   10
//   Mail    Freeze         9:30-11:00   30
//   Files   Freeze         9:30-10:10   20
//   Shares  Files         10:10-10:40   15
//   Switch  all above     11:00-11:45   25, and it crosses at 11:20
pub fn five_steps() -> List<Step> {
  [
    step("Freeze", "ann", 30, 10, :all_above),
    step("Mail", "ann", 90, 30, only(["Freeze"])),
    step("Files", "bo", 40, 20, only(["Freeze"])),
    step("Shares", "bo", 30, 15, only(["Files"])),
    step("Switch", "ann", 45, 25, :all_above),
  ]
}

// Its id is its title.
pub fn step(
  title: Str,
  owner_id: Str,
  do_minutes: Int,
  undo_minutes: Int,
  waits_for: Waits,
) -> Step {
  Step { id: title, details: StepDetails { title, owner_id, do_minutes, undo_minutes, waits_for } }
}

pub fn only(ids: List<Text>) -> Waits {
  if StepIds.of(ids.sorted()) is some(chosen) { :chosen(chosen) } else { :no_step }
}
