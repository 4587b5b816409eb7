// What happens from now on, if everything that's left takes the minutes that were planned.
import ./checklist { Checklist, Span }
import ./details { Details }
import ./steps { Direction, Step, total_length }

pub type Status = waiting | running | finished

// When a step or an undo job ran, or is expected to.
pub data Slot { step: Step, status: Status, starts_at: Moment, ends_at: Moment }

// Says what every slot's status and times have to be.
spec fn is_laid_out(
  slots: [Slot],
  spans: [Span],
  direction: Direction,
  earliest: Moment,
  now: Moment,
) -> Bool {
  every i in 0..slots.size {
    Slot { step, status, starts_at, ends_at } = slots[i]
    due_at = starts_at + 1m * step.minutes(direction)
    match spans.get(i) {
      some(Span { started_at, finished_at: some(at) }) =>
        status is :finished and starts_at == started_at and ends_at == at
      some(Span { started_at, finished_at: none }) =>
        status is :running and starts_at == started_at and ends_at == max(due_at, now)
      none => status is :waiting
        and starts_at == turn_after(slots.get(i - 1), earliest)
        and ends_at == due_at
    }
  }
}

spec fn turn_after(previous: Slot?, earliest: Moment) -> Moment {
  if previous is some(slot) and slot.status is not :finished {
    max(slot.ends_at, earliest)
  } else {
    earliest
  }
}

// Lays out jobs one after another. Those with no record yet start no sooner than `earliest`.
fn schedule(
  jobs: [Step],
  spans: [Span],
  direction: Direction,
  earliest: Moment,
  now: Moment,
) -> List<Slot> {
  claim result.size == jobs.size
  claim every i in 0..jobs.size { result[i].step == jobs[i] }
  claim is_laid_out(result, spans, direction, earliest, now)
  claim if spans.is_empty() {
    (result.last()?.ends_at else earliest) == earliest + total_length(jobs, direction)
  }

  claim if spans.size < jobs.size {
    result[jobs.size - 1].ends_at >= earliest + total_length(jobs[spans.size..], direction)
  }

  var slots = List<Slot>(), free_at = earliest
  for i, step in jobs {
    invariant free_at == turn_after(slots.last(), earliest)
    invariant is_laid_out(slots, spans, direction, earliest, now)
    invariant if spans.is_empty() {
      free_at == (slots.last()?.ends_at else earliest)
        and free_at == earliest + total_length(jobs[..i], direction)
    }

    invariant if spans.size < i {
      slots[i - 1].ends_at >= earliest + total_length(jobs[spans.size..i], direction)
    }

    starts_at = spans.get(i)?.started_at else free_at
    planned_end = starts_at + step.length(direction)
    (status, ends_at) = match spans.get(i) {
      none => (Status.waiting, planned_end)
      some(Span { finished_at: none, .. }) => (Status.running, max(planned_end, now))
      some(Span { finished_at: some(at), .. }) => (Status.finished, at)
    }

    slots.push(Slot { step, status, starts_at, ends_at })

    // A finished job holds nothing up, even if the clock has since been set back to before its end.
    free_at = if status is :finished { earliest } else { max(earliest, ends_at) }
  }

  slots
}

// The undo jobs, for a retreat that's under way or that's called right now.
pub fn retreat(checklist: Checklist, now: Moment) -> List<Slot> {
  // They're exactly the started steps, in reverse of the order in which they started.
  claim result.size == checklist.work.size
  claim every i in 0..result.size {
    result[i].step.id == checklist.work[checklist.work.size - 1 - i].step_id
      and checklist.steps.has(result[i].step)
  }

  claim is_laid_out(result, checklist.undoing, :back, now, now)

  schedule(checklist.undo_list(), checklist.undoing, :back, now, now)
}

pub fn retreat_ends_at(checklist: Checklist, now: Moment) -> Moment {
  claim result == (retreat(checklist, now).get(checklist.work.size - 1)?.ends_at else now)

  // However far the retreat has got, it allows in full for the undo jobs that haven't begun.
  spec still_to_undo = checklist.undo_list()[checklist.undoing.size..]
  claim if not still_to_undo.is_empty() { result >= now + total_length(still_to_undo, :back) }

  retreat(checklist, now).last()?.ends_at else now
}

// The team is never told that there's time to turn back when there isn't, or the opposite. The
// second `require` leaves out the years, far in the future, in which sums of times are clamped.
pub proof fn retreat_fits_until_the_turning_point(
  checklist: Checklist,
  reopens_at: Moment,
  now: Moment,
) {
  require checklist.undoing.is_empty()
  require now >= Moment.epoch() and reopens_at.seconds() < 1 << 38
  claim (retreat_ends_at(checklist, now) <= reopens_at)
    == (now <= checklist.turning_point(reopens_at))
}

// A forward step, and how long a full retreat takes once it has started.
pub data Leg { slot: Slot, way_back: Duration }

// When everything would be undone, if the team turned back as this step ends.
pub fn Leg.back_at(self) -> Moment { @slot.ends_at + @way_back }

pub fn carrying_on(checklist: Checklist, details: Details, now: Moment) -> List<Leg> {
  claim result.size == checklist.steps.size
  claim every i in 0..result.size {
    result[i].slot.step == checklist.steps[i]
      and result[i].way_back == total_length(checklist.steps[..i + 1], :back)
  }

  claim is_laid_out(
    result.map(leg => leg.slot),
    spans_of(checklist),
    :forward,
    max(now, details.starts_at),
    now,
  )

  slots = schedule(checklist.steps, spans_of(checklist), :forward, max(now, details.starts_at), now)
  List.filled_by(slots.size, i => Leg {
    slot: slots[i],
    way_back: total_length(checklist.steps[..i + 1], :back),
  })
}

fn spans_of(checklist: Checklist) -> List<Span> {
  checklist.work.map(it => Span { started_at: it.started_at, finished_at: it.finished_at })
}

// The step that crosses the turning point, and how late the team can carry on before it does.
pub data Crossing { position: Int, leg: Leg, at: Moment }

pub fn crossing(legs: [Leg], reopens_at: Moment) -> Crossing? {
  // The team can turn back after any step that comes before it, and can't after this one.
  claim every i in 0..(result?.position else legs.size) {
    legs[i].slot.ends_at + legs[i].way_back <= reopens_at
  }

  claim if result is some(found) {
    legs.get(found.position) == found.leg
      and found.leg.slot.ends_at + found.leg.way_back > reopens_at
  }

  claim result is none or result?.at == last_time_to_turn_back(legs, reopens_at)

  position = try legs.find_where(leg => leg.back_at() > reopens_at)
  Crossing { position, leg: legs[position], at: last_time_to_turn_back(legs, reopens_at) }
}

// The last time to turn back, if the team carries on as planned.
pub fn last_time_to_turn_back(legs: [Leg], reopens_at: Moment) -> Moment {
  // They can turn back at any moment up to this, and at none after it.
  claim every moment: Moment {
    (moment <= result) == can_turn_back(legs, moment, reopens_at)
  }

  min(legs.map(leg => leg.leaves_until(reopens_at)).min() else reopens_at, reopens_at)
}

// Whether there's time at that moment to undo every step that has started, or will have by then.
spec fn can_turn_back(legs: [Leg], moment: Moment, reopens_at: Moment) -> Bool {
  moment <= reopens_at and every leg in legs {
    if leg.slot.status is not :waiting or leg.slot.starts_at < moment {
      moment <= reopens_at - leg.way_back
    }
  }
}

// The board's second figure never promises more time than its first.
pub proof fn carrying_on_wins_no_time(checklist: Checklist, details: Details, now: Moment) {
  spec legs = carrying_on(checklist, details, now)
  spec last_time = last_time_to_turn_back(legs, details.reopens_at)
  claim last_time <= checklist.turning_point(details.reopens_at)

  // At that time there's room to undo the latest step that has started, and all before it.
  prove can_turn_back(legs, last_time, details.reopens_at)
  if not checklist.work.is_empty() {
    prove legs.map(leg => leg.slot)[checklist.work.size - 1].status is not :waiting
    prove last_time <= details.reopens_at - legs[checklist.work.size - 1].way_back
  }
}

// The last time to turn back that this step leaves. It costs nothing until it starts, and one that
// takes long enough to undo then crosses the turning point at once.
fn Leg.leaves_until(self, reopens_at: Moment) -> Moment {
  turning_point = reopens_at - @way_back
  if @slot.status is :waiting { max(@slot.starts_at, turning_point) } else { turning_point }
}

// The next step to start, if it has to wait for the lead's go-ahead.
pub fn held_step(checklist: Checklist, legs: [Leg], reopens_at: Moment) -> Leg? {
  claim (result is not none)
    == (checklist.outcome is :undecided
      and not checklist.has_go_ahead
      and legs.get(checklist.work.size) is some(leg)
      and leg.slot.ends_at + leg.way_back > reopens_at)
  claim result is none or result == legs[checklist.work.size]

  if checklist.has_go_ahead or checklist.outcome is not :undecided { return none }
  next = try legs.get(checklist.work.size)
  if next.back_at() > reopens_at { next } else { none }
}

// The lead is asked just when the next step is forecast to start after its "Start it by" time, even
// while another is running. So they're always asked once that time has gone.
pub proof fn held_after_its_latest_start(checklist: Checklist, details: Details, now: Moment) {
  require checklist.outcome is :undecided and not checklist.has_go_ahead
  require now >= Moment.epoch() and details.reopens_at.seconds() < 1 << 38
  claim if checklist.latest_start(details.reopens_at) is some(start_by) {
    legs = carrying_on(checklist, details, now)
    is_held = held_step(checklist, legs, details.reopens_at) is not none
    is_held == (legs[checklist.work.size].slot.starts_at > start_by)
      and (is_held or now <= start_by)
  }
}
