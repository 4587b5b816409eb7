// Why a change to the plan may be refused, and what each refusal tells the person.
import calls
import ../share/checklist { Checklist }
import ../share/steps { Step, StepDetails }
import ./rules
import ./state { Changeover }

// Each change saves the whole list and sends it to every open screen, so it has to stay small.
const max_steps = 300

pub fn position_of(checklist: Checklist, step_id: Str) -> Size {
  checklist.position_of(step_id)
    else fail calls.invalid("That step has been removed from the plan.")
}

// The same, for a step that can still be moved or removed.
pub fn waiting_position(checklist: Checklist, step_id: Str) -> Size {
  check_undecided(checklist)
  position = position_of(checklist, step_id)
  if checklist.has_started(step_id) { fail calls.invalid(keeps_place(checklist.steps[position])) }
  position
}

pub fn check_undecided(checklist: Checklist) {
  match checklist.outcome {
    :undecided => {}
    :retreat(_) => fail calls.invalid("A retreat has been called, so the list of steps is fixed.")
    :complete(_) =>
      fail calls.invalid("This changeover is complete, so the list of steps is fixed.")
  }
}

pub fn check_not_over(checklist: Checklist) {
  if checklist.phase().is_over() {
    fail calls.invalid("This changeover is over, so its steps can't be changed.")
  }
}

pub fn check_can_grow(plan: [Step]) {
  if plan.size >= max_steps {
    fail calls.invalid("A changeover can have up to {max_steps} steps.")
  }
}

pub fn check_owner(changeover: Changeover, details: StepDetails) {
  if not changeover.team.has(details.owner_id) {
    fail calls.invalid("Choose an owner who is on the team.", field: "owner_id")
  }
}

pub fn check_none_started(checklist: Checklist, passed: [Step]) {
  if passed.first_where(it => checklist.has_started(it.id)) is some(started) {
    fail calls.invalid(keeps_place(started))
  }
}

pub fn check_still_the_same_step(was: StepDetails, now: StepDetails) {
  if now.title != was.title {
    fail calls.invalid("This step has started, so it has to stay “{was.title}”.", field: "title")
  }

  if now.waits_for != was.waits_for {
    fail calls.invalid(
      "This step has started, so what it waits for can't be changed.",
      field: "waits_for",
    )
  }
}

pub fn check_new_choice(plan: [Step]) {
  claim succeeds == rules.are_choices_above(plan)

  if stranded(plan) is not none {
    fail calls.invalid(
      "A step can only wait for steps that are above it in this plan.",
      field: "waits_for",
    )
  }
}

// `plan` is as it would be once `moved` had been moved or removed.
pub fn check_rearranged(plan: [Step], moved: Step) {
  claim succeeds == rules.are_choices_above(plan)

  waiter = stranded(plan) else return
  title = waiter.details.title
  fail calls.invalid(
    if waiter.id == moved.id {
      "“{title}” waits for {waiter.details.waits_for.in_words(plan)}, so it can't go that high."
    } else {
      "“{title}” waits for “{moved.details.title}”, so that has to stay above it."
    }
  )
}

// The first step that has chosen one that isn't above it.
fn stranded(plan: [Step]) -> Step? {
  claim (result is none) == rules.are_choices_above(plan)

  var above = Set<Text>()
  for i, step in plan {
    invariant every id: Text { above.has(id) == plan[..i].any(it => it.id == id) }
    invariant rules.are_choices_above(plan[..i])

    if not step.details.waits_for.chosen_ids().all(id => above.has(id)) { return step }
    above.add(step.id)
  }

  none
}

fn keeps_place(started: Step) -> Text {
  "“{started.details.title}” has started, so it keeps its place in the list."
}
