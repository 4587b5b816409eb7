// The steps, each laid out to start as soon as it can.
part of forecast

// When each step runs, in the order of the list.
pub fn lay_out(checklist: Checklist, details: Details, now: Moment) -> List<Slot> {
  claim are_laid_out(result, checklist, max(now, details.starts_at), now)
  claim result.size == checklist.steps.size

  var slots = List<Slot>()
  for position, step in checklist.steps {
    invariant slots.size == position
    invariant are_laid_out(slots, checklist, max(now, details.starts_at), now)

    free_at = free_after(slots, step, max(now, details.starts_at))
    slots.push(slot_for(step, span_of(checklist, step), :forward, free_at, now))
  }

  slots
}

pub fn is_ready(slots: [Slot], position: Size) -> Bool {
  require position < slots.size

  slots[position].status is :waiting
    and not slots[..position].any(above => above.holds_up(slots[position].step))
}

// How long the whole plan takes, if each step starts as soon as it can.
pub fn time_to_do(plan: [Step], details: Details) -> Duration {
  slots = lay_out(Checklist { steps: plan }, details, details.starts_at)
  (slots.map(slot => slot.ends_at).max() else details.starts_at) - details.starts_at
}

// ## Helpers

fn span_of(checklist: Checklist, step: Step) -> Span? {
  record = try checklist.work.first_where(it => it.step_id == step.id)
  Span { started_at: record.started_at, finished_at: record.finished_at }
}

// A finished step holds nothing up, even if the clock has since been set back to before its end.
fn Slot.holds_up(self, below: Step) -> Bool { @status is not :finished and below.waits_for(@step) }

fn free_after(above: [Slot], step: Step, earliest: Moment) -> Moment {
  claim is_first_chance(result, above, step, earliest)

  // Lower steps mostly end later, so going up the list saves most of the searches of a choice.
  var free_at = earliest
  for i, slot in reverse above {
    invariant is_first_chance(free_at, above[i..], step, earliest)

    if slot.ends_at > free_at and slot.holds_up(step) { free_at = slot.ends_at }
  }

  free_at
}

fn started_positions(checklist: Checklist) -> List<Size> {
  claim result.size == checklist.work.size
  claim every turn in 0..result.size { result[turn] == checklist.position_started(turn) }

  List.filled_by(checklist.work.size, turn => checklist.position_started(turn))
}

// By forecast start, with ties in list order.
fn waiting_positions(slots: [Slot]) -> List<Size> {
  claim every position in result { position < slots.size and slots[position].status is :waiting }
  claim every position in 0..slots.size {
    slots[position].status is not :waiting or result.has(position)
  }

  claim every j in 0..result.size {
    every i in 0..j {
      (slots[result[i]].starts_at, result[i]) < (slots[result[j]].starts_at, result[j])
    }
  }

  var positions = List<Size>()
  for position, slot in slots {
    invariant every p in positions { p < position and slots[p].status is :waiting }
    invariant every p in 0..position { slots[p].status is not :waiting or positions.has(p) }
    invariant every j in 0..positions.size {
      every i in 0..j { positions[i] < positions[j] }
    }

    if slot.status is :waiting { positions.push(position) }
  }

  positions.sort_by(position => slots[position].starts_at)
  positions
}

// ## For the proofs

spec fn are_laid_out(slots: [Slot], checklist: Checklist, earliest: Moment, now: Moment) -> Bool {
  slots.size <= checklist.steps.size and every i in 0..slots.size {
    slots[i].step == checklist.steps[i]
      and is_timed(slots[i], span_of(checklist, slots[i].step), :forward, now)
      and (slots[i].status is not :waiting
        or is_first_chance(slots[i].starts_at, slots[..i], slots[i].step, earliest))
  }
}

// Whether `at` is just when the last that this step waits for ends, or `earliest` if that's later.
spec fn is_first_chance(at: Moment, above: [Slot], step: Step, earliest: Moment) -> Bool {
  at >= earliest
    and (every slot in above { not slot.holds_up(step) or slot.ends_at <= at })
    and (at == earliest or any slot in above { slot.holds_up(step) and slot.ends_at == at })
}

// The board offers Start for just the steps that are ready, and forecasts that they start at once.
pub proof fn slots_show_whats_ready(
  checklist: Checklist,
  details: Details,
  position: Size,
  now: Moment,
) {
  require position < checklist.steps.size

  spec slots = lay_out(checklist, details, now)
  claim is_ready(slots, position) == checklist.is_ready(position)
  claim if checklist.is_ready(position) {
    slots[position].status is :waiting and slots[position].starts_at == max(now, details.starts_at)
  }

  prove every i in 0..slots.size {
    (slots[i].status is :finished) == checklist.has_finished(checklist.steps[i].id)
  }

  prove (slots[position].status is :waiting)
    == not checklist.has_started(checklist.steps[position].id)
}

proof fn slots_follow_the_work(checklist: Checklist, details: Details, now: Moment) {
  spec slots = lay_out(checklist, details, now)
  spec started = started_positions(checklist)
  claim every turn in 0..started.size {
    if checklist.work[turn].finished_at is none {
      slots[started[turn]].status is :running
        and slots[started[turn]].ends_at == max(checklist.due_at(turn), now)
    } else {
      slots[started[turn]].status is :finished
    }
  }

  claim started.sum(other => slots[other].step.minutes(:back))
    == checklist.started_steps().sum(step => step.minutes(:back))

  prove started.map(other => slots[other].step.minutes(:back))
    == checklist.started_steps().map(step => step.minutes(:back))
}
