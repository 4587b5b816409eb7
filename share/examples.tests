// The changeover that most tests use. Scenes begin on Monday 2027-03-01, just after 09:00 UTC, so
// it runs from then until 13:00. If all goes to plan:
//
//   step    runs          undo  turning point
//   Freeze   9:00- 9:30   10    12:50
//   Copy     9:30-10:30   40    12:10
//   Switch  10:30-11:45   50    11:20, which this step crosses
//   Check   11:45-12:05    5    11:15
import time
import ./checklist { Checklist, Span, Work }
import ./details { Details }
import ./steps { Step, StepDetails, StepIds, Waits }

pub fn monday(hour: Int, minute: Int) -> Moment {
  (time.parse("2027-03-01T00:00:00Z") else never) + 1h * hour + 1m * minute
}

pub fn merger() -> Details {
  Details {
    name: "One directory",
    first_department: "North",
    second_department: "South",
    starts_at: monday(9, 0),
    reopens_at: monday(13, 0),
  }
}

pub fn reopening_at(reopens_at: Moment) -> Details { Details { ..merger(), reopens_at } }

pub fn four_steps() -> List<Step> {
  [
    step("Freeze", "ann", 30, 10),
    step("Copy", "bo", 60, 40),
    step("Switch", "ann", 75, 50),
    step("Check", "bo", 20, 5),
  ]
}

pub fn checklist_after(work: [Span]) -> Checklist {
  Checklist { steps: four_steps(), work: from_the_top(four_steps(), work) }
}

// The record of a team that has gone down the list.
pub fn from_the_top(plan: [Step], spans: [Span]) -> List<Work> {
  List.filled_by(spans.size, i => Work {
    step_id: plan[i].id,
    started_at: spans[i].started_at,
    finished_at: spans[i].finished_at,
  })
}

// A plan that two departments can work on side by side, between the same times. If all goes well:
//
//   step    waits for     runs          undo
//   Freeze  all above      9:00- 9:30   10
//   Mail    Freeze         9:30-11:00   30
//   Files   Freeze         9:30-10:10   20
//   Shares  Files         10:10-10:40   15
//   Switch  all above     11:00-11:45   25, and it crosses at 11:20
pub fn five_steps() -> List<Step> {
  [
    step("Freeze", "ann", 30, 10),
    step("Mail", "ann", 90, 30, waits_for: only(["Freeze"])),
    step("Files", "bo", 40, 20, waits_for: only(["Freeze"])),
    step("Shares", "bo", 30, 15, waits_for: only(["Files"])),
    step("Switch", "ann", 45, 25),
  ]
}

// Its id is its title.
pub fn step(
  title: Str,
  owner_id: Str,
  do_minutes: Int,
  undo_minutes: Int,
  waits_for: Waits = :all_above,
) -> Step {
  Step { id: title, details: StepDetails { title, owner_id, do_minutes, undo_minutes, waits_for } }
}

pub fn only(ids: List<Text>) -> Waits {
  if StepIds.of(ids.sorted()) is some(chosen) { :chosen(chosen) } else { :no_step }
}
