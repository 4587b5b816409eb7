// What happens from now on, if everything that's left takes the minutes that were planned.
import ./checklist { Checklist, Span }
import ./details { Details }
import ./steps { Direction, Step, total_length }

pub type Status = waiting | running | finished

// When a step or an undo job ran, or is expected to.
pub data Slot { step: Step, status: Status, starts_at: Moment, ends_at: Moment }

// Lays out jobs one after another. Those with no record yet start no sooner than `earliest`.
fn schedule(
  jobs: [Step],
  spans: [Span],
  direction: Direction,
  earliest: Moment,
  now: Moment,
) -> List<Slot> {
  claim result.size == jobs.size
  claim if spans.is_empty() {
    (result.last()?.ends_at else earliest) == earliest + total_length(jobs, direction)
  }

  var slots = List<Slot>(), free_at = earliest
  for i, step in jobs {
    invariant if spans.is_empty() {
      free_at == (slots.last()?.ends_at else earliest)
        and free_at == earliest + total_length(jobs[..i], direction)
    }

    starts_at = spans.get(i)?.started_at else free_at
    planned_end = starts_at + step.length(direction)
    (status, ends_at) = match spans.get(i) {
      none => (Status.waiting, planned_end)
      some(Span { finished_at: none, .. }) => (Status.running, max(planned_end, now))
      some(Span { finished_at: some(at), .. }) => (Status.finished, at)
    }

    slots.push(Slot { step, status, starts_at, ends_at })

    // A finished job holds nothing up, even if the clock has since been set back to before its end.
    if status is not :finished { free_at = max(free_at, ends_at) }
  }

  slots
}

// The undo jobs, for a retreat that's under way or that's called right now.
pub fn retreat(checklist: Checklist, now: Moment) -> List<Slot> {
  schedule(checklist.undo_list(), checklist.undoing, :back, now, now)
}

pub fn retreat_ends_at(checklist: Checklist, now: Moment) -> Moment {
  retreat(checklist, now).last()?.ends_at else now
}

// The team is never told that there's time to turn back when there isn't, or the opposite. The
// second `require` leaves out the years, far in the future, in which sums of times are clamped.
pub proof fn retreat_fits_until_the_turning_point(
  checklist: Checklist,
  reopens_at: Moment,
  now: Moment,
) {
  require checklist.undoing.is_empty()
  require now >= Moment.epoch() and reopens_at.seconds() < 1 << 38
  claim (retreat_ends_at(checklist, now) <= reopens_at)
    == (now <= checklist.turning_point(reopens_at))
}

// A forward step, and how long a full retreat takes once it has started.
pub data Leg { slot: Slot, way_back: Duration }

// When everything would be undone, if the team turned back as this step ends.
pub fn Leg.back_at(self) -> Moment { @slot.ends_at + @way_back }

pub fn carrying_on(checklist: Checklist, details: Details, now: Moment) -> List<Leg> {
  claim result.size == checklist.steps.size
  claim every i in 0..result.size {
    result[i].way_back == total_length(checklist.steps[..i + 1], :back)
  }

  slots = schedule(checklist.steps, checklist.work, :forward, max(now, details.starts_at), now)
  List.filled_by(slots.size, i => Leg {
    slot: slots[i],
    way_back: total_length(checklist.steps[..i + 1], :back),
  })
}

// The step that crosses the turning point, and how late the team can carry on before it does.
pub data Crossing { position: Int, leg: Leg, at: Moment }

pub fn crossing(legs: [Leg], reopens_at: Moment) -> Crossing? {
  // The team can turn back after any step that comes before it, and can't after this one.
  claim every i in 0..(result?.position else legs.size) {
    legs[i].slot.ends_at + legs[i].way_back <= reopens_at
  }

  claim if result is some(found) {
    legs.get(found.position) == found.leg
      and found.leg.slot.ends_at + found.leg.way_back > reopens_at
  }

  position = try legs.find_where(leg => leg.back_at() > reopens_at)
  soonest = legs.map(leg => leg.leaves_until(reopens_at)).min() else reopens_at
  Crossing { position, leg: legs[position], at: min(soonest, reopens_at) }
}

// The last time to turn back that this step leaves. It costs nothing until it starts, and one that
// takes long enough to undo then crosses the turning point at once.
fn Leg.leaves_until(self, reopens_at: Moment) -> Moment {
  turning_point = reopens_at - @way_back
  if @slot.status is :waiting { max(@slot.starts_at, turning_point) } else { turning_point }
}

// The next step to start, if it has to wait for the lead's go-ahead.
pub fn held_step(checklist: Checklist, legs: [Leg], reopens_at: Moment) -> Leg? {
  if checklist.has_go_ahead or checklist.outcome is not :undecided { return none }
  next = try legs.get(checklist.work.size)
  if next.back_at() > reopens_at { next } else { none }
}
