// The log's line for each change to the plan.
import ../share/steps { Step, StepDetails }
import ./account { name_of }
import ./state { State }

pub fn added(step: StepDetails) -> Text { "Added “{step.title}”" }
pub fn removed(step: StepDetails) -> Text { "Removed “{step.title}”" }

pub fn moved(step: StepDetails, position: Size) -> Text {
  "Moved “{step.title}” to be step {position + 1}"
}

pub fn changed(db: State, plan: [Step], was: StepDetails, now: StepDetails) -> Text {
  "Changed “{was.title}”: {differences(db, plan, was, now)}"
}

fn differences(db: State, plan: [Step], was: StepDetails, now: StepDetails) -> Text {
  // The store's proofs go by this claim, and get lost in the body without one.
  claim if was == now { result.is_empty() }

  var parts = List<Text>()
  if now.title != was.title { parts.push("renamed to “{now.title}”") }
  if now.owner_id != was.owner_id { parts.push("given to {name_of(db.names, now.owner_id)}") }
  if now.do_minutes != was.do_minutes {
    parts.push("minutes to do from {was.do_minutes} to {now.do_minutes}")
  }

  if now.undo_minutes != was.undo_minutes {
    parts.push("minutes to undo from {was.undo_minutes} to {now.undo_minutes}")
  }

  if now.how_to_do != was.how_to_do or now.how_to_undo != was.how_to_undo {
    parts.push("new instructions")
  }

  if now.waits_for != was.waits_for { parts.push("now waits for {now.waits_for.in_words(plan)}") }
  parts.join(", ")
}
