// What happens from now on, if everything that's left takes the minutes that were planned. Each
// part in forecast/ begins with what the page calls, and ends with what only the proofs use.
//
//   part           what it answers                         with
//   going_forward  When does each step run?                lay_out, is_ready, time_to_do
//   going_back     When does each undo job run?            retreat, retreat_ends_at
//   crossing       How late can the team carry on?         carrying_on, crossing,
//                                                          last_time_to_turn_back
//   question       Which step is the lead asked about?     held_step
//
// A *job* is the doing of a step, or its undoing. Four types say when one runs:
// - A `Work` is what was recorded of a step: which step, its start and any finish. It's saved.
// - A `Span` is just a start and any finish. It's saved for each undo job.
// - A `Slot` is a job with a start and an end, whether they were recorded or are only expected.
// - A `Leg` is a step's slot, with what a retreat would take once it and all before it have ended.
//
// Steps are counted in two ways, both from 0. A *position* is a place in the plan's list,
// `checklist.steps`. A *turn* is a place in the order of starting, `checklist.work`. The two differ
// once a step has started ahead of one above it, and `position_started` gives a turn's position.
import ./checklist { Checklist, Span }
import ./details { Details }
import ./steps { Direction, Step, total_length }

part forecast/going_forward, forecast/going_back, forecast/crossing, forecast/question

pub type Status = waiting | running | finished

// When a step or an undo job ran, or is expected to.
pub data Slot { step: Step, status: Status, starts_at: Moment, ends_at: Moment }

// A job with no record yet starts at `free_at`.
fn slot_for(step: Step, span: Span?, direction: Direction, free_at: Moment, now: Moment) -> Slot {
  claim result.step == step and is_timed(result, span, direction, now)
  claim if span is none { result.starts_at == free_at }

  starts_at = span?.started_at else free_at
  planned_end = starts_at + step.length(direction)
  (status, ends_at) = match span {
    none => (Status.waiting, planned_end)
    some(Span { finished_at: none, .. }) => (Status.running, max(planned_end, now))
    some(Span { finished_at: some(at), .. }) => (Status.finished, at)
  }

  Slot { step, status, starts_at, ends_at }
}

// ## For the proofs

// Says what a slot's status and times have to be, apart from when a waiting one starts.
spec fn is_timed(slot: Slot, span: Span?, direction: Direction, now: Moment) -> Bool {
  Slot { step, status, starts_at, ends_at } = slot
  due_at = starts_at + 1m * step.minutes(direction)
  match span {
    some(Span { started_at, finished_at: some(at) }) =>
      status is :finished and starts_at == started_at and ends_at == at
    some(Span { started_at, finished_at: none }) =>
      status is :running and starts_at == started_at and ends_at == max(due_at, now)
    none => status is :waiting and ends_at == due_at
  }
}
