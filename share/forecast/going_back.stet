// The undo jobs, laid out one after another.
part of forecast

// The undo jobs, for a retreat that's under way or that's called right now.
pub fn retreat(checklist: Checklist, now: Moment) -> List<Slot> {
  // They're exactly the started steps, in reverse of the order in which they started.
  claim result.size == checklist.work.size
  claim every i in 0..result.size {
    result[i].step.id == checklist.work[checklist.work.size - 1 - i].step_id
      and checklist.steps.has(result[i].step)
  }

  claim are_back_to_back(result, checklist.undoing, now)

  back_to_back(checklist.undo_list(), checklist.undoing, now)
}

pub fn retreat_ends_at(checklist: Checklist, now: Moment) -> Moment {
  claim result == (retreat(checklist, now).get(checklist.work.size - 1)?.ends_at else now)

  // However far the retreat has got, it allows in full for the undo jobs that haven't begun.
  spec still_to_undo = checklist.undo_list()[checklist.undoing.size..]
  claim if not still_to_undo.is_empty() { result >= now + total_length(still_to_undo, :back) }

  retreat(checklist, now).last()?.ends_at else now
}

// ## Helpers

// Lays out undo jobs one after another.
fn back_to_back(jobs: [Step], spans: [Span], now: Moment) -> List<Slot> {
  claim result.size == jobs.size
  claim every i in 0..jobs.size { result[i].step == jobs[i] }
  claim are_back_to_back(result, spans, now)
  claim if spans.is_empty() {
    (result.last()?.ends_at else now) == now + total_length(jobs, :back)
  }

  claim if spans.size < jobs.size {
    result[jobs.size - 1].ends_at >= now + total_length(jobs[spans.size..], :back)
  }

  var slots = List<Slot>(), free_at = now
  for i, step in jobs {
    invariant free_at == free_after_job(slots.last(), now)
    invariant are_back_to_back(slots, spans, now)
    invariant if spans.is_empty() {
      free_at == (slots.last()?.ends_at else now)
        and free_at == now + total_length(jobs[..i], :back)
    }

    invariant if spans.size < i {
      slots[i - 1].ends_at >= now + total_length(jobs[spans.size..i], :back)
    }

    slot = slot_for(step, spans.get(i), :back, free_at, now)

    // A finished job holds nothing up, even if the clock has since been set back to before its end.
    free_at = if slot.status is :finished { now } else { max(now, slot.ends_at) }
    slots.push(slot)
  }

  slots
}

// ## For the proofs

spec fn are_back_to_back(slots: [Slot], spans: [Span], now: Moment) -> Bool {
  every i in 0..slots.size {
    is_timed(slots[i], spans.get(i), :back, now)
      and (i < spans.size or slots[i].starts_at == free_after_job(slots.get(i - 1), now))
  }
}

spec fn free_after_job(previous: Slot?, now: Moment) -> Moment {
  if previous is some(slot) and slot.status is not :finished { max(slot.ends_at, now) } else { now }
}

// The team is never told that there's time to turn back when there isn't, or the opposite. The
// second `require` leaves out the years, far in the future, in which sums of times are clamped.
pub proof fn retreat_fits_until_the_turning_point(
  checklist: Checklist,
  reopens_at: Moment,
  now: Moment,
) {
  require checklist.undoing.is_empty()
  require now >= Moment.epoch() and reopens_at.seconds() < 1 << 38
  claim (retreat_ends_at(checklist, now) <= reopens_at)
    == (now <= checklist.turning_point(reopens_at))
}
