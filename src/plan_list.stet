// Adding, changing, removing and moving a step. The store's proofs go by the claims of those four
// functions, which say what its rules ask of a new list.
import ../share/checklist { Checklist }
import ../share/steps { Step, StepDetails }
import ./plan_refusals {
  check_new_choice, check_none_started, check_rearranged, check_still_the_same_step,
}
import ./rules

pub fn push_step(edit checklist: Checklist, take step: Step) {
  claim if succeeds { is_fair_list(old checklist, checklist.steps) }

  checklist.steps.push(step)
  check_new_choice(checklist.steps)
}

pub fn change_step(edit checklist: Checklist, position: Size, details: StepDetails) {
  require position < checklist.steps.size
  claim if succeeds { is_fair_list(old checklist, checklist.steps) }
  claim checklist.steps.map(step => step.id) == (old checklist.steps).map(step => step.id)
  claim if checklist.outcome is :retreat(_) { rules.keeps_orders_to_stop(old checklist, checklist) }
  claim if changes_only_minutes(old checklist.steps[position].details, details) {
    rules.is_same_but_for_minutes(old checklist.steps, checklist.steps)
  }

  step = copy checklist.steps[position]
  if checklist.has_started(step.id) { check_still_the_same_step(step.details, details) }
  keep_order_to_stop(edit checklist, step, details.owner_id)
  checklist.steps[position].details = details
  check_new_choice(checklist.steps)
}

pub fn remove_step(edit checklist: Checklist, position: Size) -> Step {
  require position < checklist.steps.size
  claim if succeeds { is_fair_list(old checklist, checklist.steps) }

  step = checklist.steps.remove(position)
  check_rearranged(checklist.steps, step)
  step
}

pub fn move_step(edit checklist: Checklist, from: Size, to: Size) {
  require from < checklist.steps.size and to < checklist.steps.size
  claim if succeeds { is_fair_list(old checklist, checklist.steps) }

  // A step can go down past one that has started, but not up.
  check_none_started(checklist, checklist.steps[min(to, from)..from])
  step = checklist.steps.remove(from)
  checklist.steps.insert(to, step)
  check_rearranged(checklist.steps, step)
}

// ## Helpers

// The order to stop a step stays with whoever owned it when the retreat was called. So before it's
// given away in a retreat, this writes down who has that order.
fn keep_order_to_stop(edit checklist: Checklist, step: Step, new_owner_id: Str) {
  if checklist.outcome is :retreat(_) and new_owner_id != step.details.owner_id {
    checklist.former_owners[step.id] = checklist.told_to_stop(step)
  }
}

pub fn changes_only_minutes(was: StepDetails, now: StepDetails) -> Bool {
  now != was
    and now == StepDetails { ..was, do_minutes: now.do_minutes, undo_minutes: now.undo_minutes }
}

spec fn is_fair_list(was: Checklist, now: [Step]) -> Bool {
  rules.keeps_started(was, now) and rules.are_choices_above(now)
}
