// What a retreat would cost after each step, and which step is the first to leave no time for one.
part of forecast

// A step, taken together with all that start before it. `way_back` is how long they take to undo,
// and `latest_end` is the end of the one at `ends_last`. Both positions are in the list.
pub data Leg { position: Size, slot: Slot, way_back: Duration, ends_last: Size, latest_end: Moment }

// When everything would be undone, if the team started no more and turned back as these end.
pub fn Leg.back_at(self) -> Moment { @latest_end + @way_back }

// The last time to turn back that this step leaves. It costs nothing until it starts, and one that
// takes long enough to undo then crosses the turning point at once.
pub fn Leg.leaves_until(self, reopens_at: Moment) -> Moment {
  turning_point = reopens_at - @way_back
  if @slot.status is :waiting { max(@slot.starts_at, turning_point) } else { turning_point }
}

// The steps in the order in which they started, and then the rest in the order that they will.
pub fn carrying_on(checklist: Checklist, details: Details, now: Moment) -> List<Leg> {
  spec laid_out = lay_out(checklist, details, now)
  spec in_order = started_positions(checklist) + waiting_positions(laid_out)
  claim result.size == in_order.size
  claim every i in 0..result.size {
    result[i].position == in_order[i] and is_leg(result[i], laid_out, in_order[..i], now)
  }

  slots = lay_out(checklist, details, now)
  order = started_positions(checklist) + waiting_positions(slots)
  List.filled_by(order.size, i => leg_for(slots, order[..i], order[i], now))
}

// The step that crosses the turning point, and how late the team can carry on before it does.
pub data Crossing { leg: Leg, at: Moment }

pub fn crossing(legs: [Leg], reopens_at: Moment) -> Crossing? {
  // The team can turn back after any step that starts before it, and can't after this one.
  spec first = legs.find_where(leg => leg.latest_end + leg.way_back > reopens_at)
  claim result?.leg == legs.get(first else legs.size)
  claim result is none or result?.at == last_time_to_turn_back(legs, reopens_at)

  leg = try legs.first_where(it => it.back_at() > reopens_at)
  Crossing { leg, at: last_time_to_turn_back(legs, reopens_at) }
}

// The last time to turn back, if the team carries on as planned.
pub fn last_time_to_turn_back(legs: [Leg], reopens_at: Moment) -> Moment {
  // They can turn back at any moment up to this, and at none after it.
  claim every moment: Moment {
    (moment <= result) == can_turn_back(legs, moment, reopens_at)
  }

  min(legs.map(leg => leg.leaves_until(reopens_at)).min() else reopens_at, reopens_at)
}

// ## Helpers

// `earlier` has the positions of the steps that start before it.
fn leg_for(slots: [Slot], earlier: [Size], position: Size, now: Moment) -> Leg {
  require position < slots.size and earlier.all(other => other < slots.size)
  claim is_leg(result, slots, earlier, now) and result.position == position

  var ends_last = position
  for i, other in earlier {
    invariant ends_last < slots.size
      and is_last_to_end(ends_last, slots, earlier[..i], position, now)

    is_counted = slots[other].status is not :finished or slots[other].ends_at <= now
    if is_counted and slots[other].ends_at > slots[ends_last].ends_at { ends_last = other }
  }

  slot = slots[position]
  way_back = 1m * earlier.sum(other => slots[other].step.minutes(:back)) + slot.step.length(:back)
  Leg { position, slot, way_back, ends_last, latest_end: slots[ends_last].ends_at }
}

// ## For the proofs

spec fn is_leg(leg: Leg, slots: [Slot], earlier: [Size], now: Moment) -> Bool {
  minutes = leg.slot.step.minutes(:back) + earlier.sum(other => slots[other].step.minutes(:back))
  slots.get(leg.position) == leg.slot
    and leg.way_back.micros() == min(60_000_000 * minutes, 1 << 60)
    and is_last_to_end(leg.ends_last, slots, earlier, leg.position, now)
    and leg.latest_end == slots[leg.ends_last].ends_at
}

// A step's own end wins a tie. A finish that was recorded ahead of the clock doesn't count.
spec fn is_last_to_end(last: Size, slots: [Slot], earlier: [Size], own: Size, now: Moment) -> Bool {
  (last == own
      or (earlier.has(last)
        and counts(slots[last], now)
        and slots[last].ends_at > slots[own].ends_at))
    and every other in earlier {
      not counts(slots[other], now) or slots[other].ends_at <= slots[last].ends_at
    }
}

spec fn counts(slot: Slot, now: Moment) -> Bool {
  slot.status is not :finished or slot.ends_at <= now
}

// Whether there's time at that moment to undo every step that has started, or will have by then.
spec fn can_turn_back(legs: [Leg], moment: Moment, reopens_at: Moment) -> Bool {
  moment <= reopens_at and every leg in legs {
    if leg.slot.status is not :waiting or leg.slot.starts_at < moment {
      moment <= reopens_at - leg.way_back
    }
  }
}

// No step is left out of the forecast, and none is counted twice.
pub proof fn every_step_has_one_leg(checklist: Checklist, details: Details, now: Moment) {
  spec legs = carrying_on(checklist, details, now)
  claim every position in 0..checklist.steps.size {
    any i in 0..legs.size { legs[i].position == position }
  }

  claim every j in 0..legs.size {
    every i in 0..j { legs[i].position != legs[j].position }
  }

  slots_follow_the_work(checklist, details, now)
  spec slots = lay_out(checklist, details, now)
  spec started = started_positions(checklist)
  spec order = started + waiting_positions(slots)
  prove every position in 0..slots.size {
    slots[position].status is :waiting or started.has(position)
  }

  prove every position in 0..slots.size { order.has(position) }
  prove every j in 0..order.size {
    every i in 0..j { order[i] != order[j] }
  }
}

// The board's second figure never promises more time than its first.
pub proof fn carrying_on_wins_no_time(checklist: Checklist, details: Details, now: Moment) {
  spec legs = carrying_on(checklist, details, now)
  spec last_time = last_time_to_turn_back(legs, details.reopens_at)
  claim last_time <= checklist.turning_point(details.reopens_at)

  // At that time there's room to undo the latest step that has started, and all before it.
  prove can_turn_back(legs, last_time, details.reopens_at)
  if not checklist.work.is_empty() {
    slots_follow_the_work(checklist, details, now)
    spec slots = lay_out(checklist, details, now)
    spec started = started_positions(checklist)
    prove (started + waiting_positions(slots))[..started.size - 1] == started[..started.size - 1]
    prove started == started[..started.size - 1] + [legs[started.size - 1].position]
    prove legs[started.size - 1].way_back == total_length(checklist.started_steps(), :back)
    prove legs[checklist.work.size - 1].slot.status is not :waiting
    prove last_time <= details.reopens_at - legs[checklist.work.size - 1].way_back
  }
}
