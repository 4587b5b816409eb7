// Which step the lead is asked to give the go-ahead for.
part of forecast

// The step that the lead is asked about, as it would be if it were the next to start.
pub fn held_step(checklist: Checklist, details: Details, now: Moment) -> Leg? {
  claim is_the_question(result, checklist, details, now)

  if checklist.has_go_ahead or checklist.outcome is not :undecided { return none }
  (slots, started) = (lay_out(checklist, details, now), started_positions(checklist))
  for position in 0..slots.size {
    invariant every i in 0..position {
      not (checklist.is_ready(i) and will_be_held(checklist, slots, i, details.reopens_at))
    }

    proof slots_show_whats_ready(checklist, details, position, now)
    if not is_ready(slots, position) { continue }
    proof leg_agrees_with_start(checklist, details, position, now)
    leg = leg_for(slots, started, position, now)
    if leg.back_at() > details.reopens_at { return leg }
  }

  next = try waiting_positions(slots).first()
  proof leg_agrees_with_start(checklist, details, next, now)
  leg = leg_for(slots, started, next, now)
  if leg.back_at() > details.reopens_at { leg } else { none }
}

// ## For the proofs

pub spec fn is_the_question(
  asked: Leg?,
  checklist: Checklist,
  details: Details,
  now: Moment,
) -> Bool {
  opaque
  if checklist.outcome is not :undecided or checklist.has_go_ahead { return asked is none }
  (slots, reopens_at) = (lay_out(checklist, details, now), details.reopens_at)
  next = waiting_positions(slots).first()
  position = asked?.position else slots.size

  // It's the first ready step in the list that needs a go-ahead, or else the one that's forecast to
  // start next, if that will.
  is_ready_one = checklist.is_ready(position)
  passed_over = if is_ready_one { position } else { slots.size }
  (every i in 0..passed_over {
    not (checklist.is_ready(i) and will_be_held(checklist, slots, i, reopens_at))
  })
    and match asked {
      some(leg) => (is_ready_one or leg.position == next)
        and will_be_held(checklist, slots, leg.position, reopens_at)
        and is_leg(leg, slots, started_positions(checklist), now)
      none => not will_be_held(checklist, slots, next else slots.size, reopens_at)
    }
}

// Whether a step will need the go-ahead, if it starts at its forecast time and before any other.
pub spec fn will_be_held(
  checklist: Checklist,
  slots: [Slot],
  position: Int,
  reopens_at: Moment,
) -> Bool {
  slots.get(position) is some(slot)
    and slot.status is :waiting
    and checklist.needs_go_ahead(slot.step, slot.starts_at, reopens_at)
}

// The team is never stuck: the lead is asked whenever a Start is held for the go-ahead.
pub proof fn lead_is_asked(checklist: Checklist, details: Details, position: Size, now: Moment) {
  require position < checklist.steps.size
  claim if checklist.outcome is :undecided
      and not checklist.has_go_ahead
      and now >= details.starts_at
      and checklist.is_ready(position) {
    needs_go_ahead = checklist.needs_go_ahead(checklist.steps[position], now, details.reopens_at)
    asked = held_step(checklist, details, now)
    if needs_go_ahead { asked is not none } else { asked?.position != position }
  }

  slots_show_whats_ready(checklist, details, position, now)
  unfold is_the_question(held_step(checklist, details, now), checklist, details, now)
}

proof fn leg_agrees_with_start(
  checklist: Checklist,
  details: Details,
  position: Size,
  now: Moment,
) {
  spec slots = lay_out(checklist, details, now)

  require position < slots.size and slots[position].status is :waiting

  spec leg = leg_for(slots, started_positions(checklist), position, now)
  claim (leg.back_at() > details.reopens_at)
    == will_be_held(checklist, slots, position, details.reopens_at)

  slots_follow_the_work(checklist, details, now)
  spec slot = slots[position]
  prove slot.starts_at >= now and slot.ends_at == slot.starts_at + slot.step.length(:forward)
  prove leg.way_back == total_length(checklist.started_steps(), :back) + slot.step.length(:back)
  prove leg.latest_end >= (checklist.busy_until() else slot.starts_at)
  prove leg.latest_end == max(slot.ends_at, checklist.busy_until() else slot.starts_at)
}
