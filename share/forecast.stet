// What happens from now on, if everything that's left takes the minutes that were planned.
import ./checklist { Checklist, Span }
import ./details { Details }
import ./steps { Direction, Step, total_length }

pub type Status = waiting | running | finished

// When a step or an undo job ran, or is expected to.
pub data Slot { step: Step, status: Status, starts_at: Moment, ends_at: Moment }

// Says what a slot's status and times have to be, apart from when a waiting one starts.
spec fn is_timed(slot: Slot, span: Span?, direction: Direction, now: Moment) -> Bool {
  Slot { step, status, starts_at, ends_at } = slot
  due_at = starts_at + 1m * step.minutes(direction)
  match span {
    some(Span { started_at, finished_at: some(at) }) =>
      status is :finished and starts_at == started_at and ends_at == at
    some(Span { started_at, finished_at: none }) =>
      status is :running and starts_at == started_at and ends_at == max(due_at, now)
    none => status is :waiting and ends_at == due_at
  }
}

// A job with no record yet starts at `free_at`.
fn slot_for(step: Step, span: Span?, direction: Direction, free_at: Moment, now: Moment) -> Slot {
  claim result.step == step and is_timed(result, span, direction, now)
  claim if span is none { result.starts_at == free_at }

  starts_at = span?.started_at else free_at
  planned_end = starts_at + step.length(direction)
  (status, ends_at) = match span {
    none => (Status.waiting, planned_end)
    some(Span { finished_at: none, .. }) => (Status.running, max(planned_end, now))
    some(Span { finished_at: some(at), .. }) => (Status.finished, at)
  }

  Slot { step, status, starts_at, ends_at }
}

// ## Going back

spec fn are_in_turn(slots: [Slot], spans: [Span], now: Moment) -> Bool {
  every i in 0..slots.size {
    is_timed(slots[i], spans.get(i), :back, now)
      and (i < spans.size or slots[i].starts_at == turn_after(slots.get(i - 1), now))
  }
}

spec fn turn_after(previous: Slot?, now: Moment) -> Moment {
  if previous is some(slot) and slot.status is not :finished { max(slot.ends_at, now) } else { now }
}

// Lays out undo jobs one after another.
fn in_turn(jobs: [Step], spans: [Span], now: Moment) -> List<Slot> {
  claim result.size == jobs.size
  claim every i in 0..jobs.size { result[i].step == jobs[i] }
  claim are_in_turn(result, spans, now)
  claim if spans.is_empty() {
    (result.last()?.ends_at else now) == now + total_length(jobs, :back)
  }

  claim if spans.size < jobs.size {
    result[jobs.size - 1].ends_at >= now + total_length(jobs[spans.size..], :back)
  }

  var slots = List<Slot>(), free_at = now
  for i, step in jobs {
    invariant free_at == turn_after(slots.last(), now)
    invariant are_in_turn(slots, spans, now)
    invariant if spans.is_empty() {
      free_at == (slots.last()?.ends_at else now)
        and free_at == now + total_length(jobs[..i], :back)
    }

    invariant if spans.size < i {
      slots[i - 1].ends_at >= now + total_length(jobs[spans.size..i], :back)
    }

    slot = slot_for(step, spans.get(i), :back, free_at, now)

    // A finished job holds nothing up, even if the clock has since been set back to before its end.
    free_at = if slot.status is :finished { now } else { max(now, slot.ends_at) }
    slots.push(slot)
  }

  slots
}

// The undo jobs, for a retreat that's under way or that's called right now.
pub fn retreat(checklist: Checklist, now: Moment) -> List<Slot> {
  // They're exactly the started steps, in reverse of the order in which they started.
  claim result.size == checklist.work.size
  claim every i in 0..result.size {
    result[i].step.id == checklist.work[checklist.work.size - 1 - i].step_id
      and checklist.steps.has(result[i].step)
  }

  claim are_in_turn(result, checklist.undoing, now)

  in_turn(checklist.undo_list(), checklist.undoing, now)
}

pub fn retreat_ends_at(checklist: Checklist, now: Moment) -> Moment {
  claim result == (retreat(checklist, now).get(checklist.work.size - 1)?.ends_at else now)

  // However far the retreat has got, it allows in full for the undo jobs that haven't begun.
  spec still_to_undo = checklist.undo_list()[checklist.undoing.size..]
  claim if not still_to_undo.is_empty() { result >= now + total_length(still_to_undo, :back) }

  retreat(checklist, now).last()?.ends_at else now
}

// The team is never told that there's time to turn back when there isn't, or the opposite. The
// second `require` leaves out the years, far in the future, in which sums of times are clamped.
pub proof fn retreat_fits_until_the_turning_point(
  checklist: Checklist,
  reopens_at: Moment,
  now: Moment,
) {
  require checklist.undoing.is_empty()
  require now >= Moment.epoch() and reopens_at.seconds() < 1 << 38
  claim (retreat_ends_at(checklist, now) <= reopens_at)
    == (now <= checklist.turning_point(reopens_at))
}

// ## Going forward

// When each step runs, in the order of the list.
pub fn lay_out(checklist: Checklist, details: Details, now: Moment) -> List<Slot> {
  claim are_laid_out(result, checklist, max(now, details.starts_at), now)
  claim result.size == checklist.steps.size

  var slots = List<Slot>()
  for position, step in checklist.steps {
    invariant slots.size == position
    invariant are_laid_out(slots, checklist, max(now, details.starts_at), now)

    free_at = free_after(slots, step, max(now, details.starts_at))
    slots.push(slot_for(step, span_of(checklist, step), :forward, free_at, now))
  }

  slots
}

spec fn are_laid_out(slots: [Slot], checklist: Checklist, earliest: Moment, now: Moment) -> Bool {
  slots.size <= checklist.steps.size and every i in 0..slots.size {
    slots[i].step == checklist.steps[i]
      and is_timed(slots[i], span_of(checklist, slots[i].step), :forward, now)
      and (slots[i].status is not :waiting
        or is_first_chance(slots[i].starts_at, slots[..i], slots[i].step, earliest))
  }
}

fn span_of(checklist: Checklist, step: Step) -> Span? {
  record = try checklist.work.first_where(it => it.step_id == step.id)
  Span { started_at: record.started_at, finished_at: record.finished_at }
}

// A finished step holds nothing up, even if the clock has since been set back to before its end.
fn Slot.holds_up(self, below: Step) -> Bool { @status is not :finished and below.waits_for(@step) }

// Whether `at` is just when the last that this step waits for ends, or `earliest` if that's later.
spec fn is_first_chance(at: Moment, above: [Slot], step: Step, earliest: Moment) -> Bool {
  at >= earliest
    and (every slot in above { not slot.holds_up(step) or slot.ends_at <= at })
    and (at == earliest or any slot in above { slot.holds_up(step) and slot.ends_at == at })
}

fn free_after(above: [Slot], step: Step, earliest: Moment) -> Moment {
  claim is_first_chance(result, above, step, earliest)

  // Lower steps mostly end later, so going up the list saves most of the searches of a choice.
  var free_at = earliest
  for i, slot in reverse above {
    invariant is_first_chance(free_at, above[i..], step, earliest)

    if slot.ends_at > free_at and slot.holds_up(step) { free_at = slot.ends_at }
  }

  free_at
}

pub fn is_ready(slots: [Slot], position: Size) -> Bool {
  require position < slots.size

  slots[position].status is :waiting
    and not slots[..position].any(above => above.holds_up(slots[position].step))
}

// How long the whole plan takes, if each step starts as soon as it can.
pub fn time_to_do(plan: [Step], details: Details) -> Duration {
  slots = lay_out(Checklist { steps: plan }, details, details.starts_at)
  (slots.map(slot => slot.ends_at).max() else details.starts_at) - details.starts_at
}

// A step, taken together with all that start before it. `way_back` is how long they take to undo,
// and `latest_end` is the end of the one at `ends_last`. Both positions are in the list.
pub data Leg { position: Size, slot: Slot, way_back: Duration, ends_last: Size, latest_end: Moment }

// When everything would be undone, if the team started no more and turned back as these end.
pub fn Leg.back_at(self) -> Moment { @latest_end + @way_back }

// `earlier` has the positions of the steps that start before it.
fn leg_for(slots: [Slot], earlier: [Size], position: Size, now: Moment) -> Leg {
  require position < slots.size and earlier.all(other => other < slots.size)
  claim is_leg(result, slots, earlier, now) and result.position == position

  var ends_last = position
  for i, other in earlier {
    invariant ends_last < slots.size
      and is_last_to_end(ends_last, slots, earlier[..i], position, now)

    is_counted = slots[other].status is not :finished or slots[other].ends_at <= now
    if is_counted and slots[other].ends_at > slots[ends_last].ends_at { ends_last = other }
  }

  slot = slots[position]
  way_back = 1m * earlier.sum(other => slots[other].step.minutes(:back)) + slot.step.length(:back)
  Leg { position, slot, way_back, ends_last, latest_end: slots[ends_last].ends_at }
}

spec fn is_leg(leg: Leg, slots: [Slot], earlier: [Size], now: Moment) -> Bool {
  minutes = leg.slot.step.minutes(:back) + earlier.sum(other => slots[other].step.minutes(:back))
  slots.get(leg.position) == leg.slot
    and leg.way_back.micros() == min(60_000_000 * minutes, 1 << 60)
    and is_last_to_end(leg.ends_last, slots, earlier, leg.position, now)
    and leg.latest_end == slots[leg.ends_last].ends_at
}

// A step's own end wins a tie. A finish that was recorded ahead of the clock doesn't count.
spec fn is_last_to_end(last: Size, slots: [Slot], earlier: [Size], own: Size, now: Moment) -> Bool {
  (last == own
      or (earlier.has(last)
        and counts(slots[last], now)
        and slots[last].ends_at > slots[own].ends_at))
    and every other in earlier {
      not counts(slots[other], now) or slots[other].ends_at <= slots[last].ends_at
    }
}

spec fn counts(slot: Slot, now: Moment) -> Bool {
  slot.status is not :finished or slot.ends_at <= now
}

fn started_positions(checklist: Checklist) -> List<Size> {
  claim result.size == checklist.work.size
  claim every turn in 0..result.size { result[turn] == checklist.position_started(turn) }

  List.filled_by(checklist.work.size, turn => checklist.position_started(turn))
}

// By forecast start, with ties in list order.
fn waiting_positions(slots: [Slot]) -> List<Size> {
  claim every position in result { position < slots.size and slots[position].status is :waiting }
  claim every position in 0..slots.size {
    slots[position].status is not :waiting or result.has(position)
  }

  claim every j in 0..result.size {
    every i in 0..j {
      (slots[result[i]].starts_at, result[i]) < (slots[result[j]].starts_at, result[j])
    }
  }

  var positions = List<Size>()
  for position, slot in slots {
    invariant every p in positions { p < position and slots[p].status is :waiting }
    invariant every p in 0..position { slots[p].status is not :waiting or positions.has(p) }
    invariant every j in 0..positions.size {
      every i in 0..j { positions[i] < positions[j] }
    }

    if slot.status is :waiting { positions.push(position) }
  }

  positions.sort_by(position => slots[position].starts_at)
  positions
}

// The steps in the order in which they started, and then the rest in the order that they will.
pub fn carrying_on(checklist: Checklist, details: Details, now: Moment) -> List<Leg> {
  spec laid_out = lay_out(checklist, details, now)
  spec in_order = started_positions(checklist) + waiting_positions(laid_out)
  claim result.size == in_order.size
  claim every i in 0..result.size {
    result[i].position == in_order[i] and is_leg(result[i], laid_out, in_order[..i], now)
  }

  slots = lay_out(checklist, details, now)
  order = started_positions(checklist) + waiting_positions(slots)
  List.filled_by(order.size, i => leg_for(slots, order[..i], order[i], now))
}

// No step is left out of the forecast, and none is counted twice.
pub proof fn every_step_has_one_leg(checklist: Checklist, details: Details, now: Moment) {
  spec legs = carrying_on(checklist, details, now)
  claim every position in 0..checklist.steps.size {
    any i in 0..legs.size { legs[i].position == position }
  }

  claim every j in 0..legs.size {
    every i in 0..j { legs[i].position != legs[j].position }
  }

  slots_follow_the_work(checklist, details, now)
  spec slots = lay_out(checklist, details, now)
  spec started = started_positions(checklist)
  spec order = started + waiting_positions(slots)
  prove every position in 0..slots.size {
    slots[position].status is :waiting or started.has(position)
  }

  prove every position in 0..slots.size { order.has(position) }
  prove every j in 0..order.size {
    every i in 0..j { order[i] != order[j] }
  }
}

// The step that crosses the turning point, and how late the team can carry on before it does.
pub data Crossing { leg: Leg, at: Moment }

pub fn crossing(legs: [Leg], reopens_at: Moment) -> Crossing? {
  // The team can turn back after any step that starts before it, and can't after this one.
  spec first = legs.find_where(leg => leg.latest_end + leg.way_back > reopens_at)
  claim result?.leg == legs.get(first else legs.size)
  claim result is none or result?.at == last_time_to_turn_back(legs, reopens_at)

  leg = try legs.first_where(it => it.back_at() > reopens_at)
  Crossing { leg, at: last_time_to_turn_back(legs, reopens_at) }
}

// The last time to turn back, if the team carries on as planned.
pub fn last_time_to_turn_back(legs: [Leg], reopens_at: Moment) -> Moment {
  // They can turn back at any moment up to this, and at none after it.
  claim every moment: Moment {
    (moment <= result) == can_turn_back(legs, moment, reopens_at)
  }

  min(legs.map(leg => leg.leaves_until(reopens_at)).min() else reopens_at, reopens_at)
}

// Whether there's time at that moment to undo every step that has started, or will have by then.
spec fn can_turn_back(legs: [Leg], moment: Moment, reopens_at: Moment) -> Bool {
  moment <= reopens_at and every leg in legs {
    if leg.slot.status is not :waiting or leg.slot.starts_at < moment {
      moment <= reopens_at - leg.way_back
    }
  }
}

// The board's second figure never promises more time than its first.
pub proof fn carrying_on_wins_no_time(checklist: Checklist, details: Details, now: Moment) {
  spec legs = carrying_on(checklist, details, now)
  spec last_time = last_time_to_turn_back(legs, details.reopens_at)
  claim last_time <= checklist.turning_point(details.reopens_at)

  // At that time there's room to undo the latest step that has started, and all before it.
  prove can_turn_back(legs, last_time, details.reopens_at)
  if not checklist.work.is_empty() {
    slots_follow_the_work(checklist, details, now)
    spec slots = lay_out(checklist, details, now)
    spec started = started_positions(checklist)
    prove (started + waiting_positions(slots))[..started.size - 1] == started[..started.size - 1]
    prove started == started[..started.size - 1] + [legs[started.size - 1].position]
    prove legs[started.size - 1].way_back == total_length(checklist.started_steps(), :back)
    prove legs[checklist.work.size - 1].slot.status is not :waiting
    prove last_time <= details.reopens_at - legs[checklist.work.size - 1].way_back
  }
}

// The last time to turn back that this step leaves. It costs nothing until it starts, and one that
// takes long enough to undo then crosses the turning point at once.
pub fn Leg.leaves_until(self, reopens_at: Moment) -> Moment {
  turning_point = reopens_at - @way_back
  if @slot.status is :waiting { max(@slot.starts_at, turning_point) } else { turning_point }
}

// ## The lead's question

// The step that the lead is asked about, as it would be if it were the next to start.
pub fn held_step(checklist: Checklist, details: Details, now: Moment) -> Leg? {
  claim is_the_question(result, checklist, details, now)

  if checklist.has_go_ahead or checklist.outcome is not :undecided { return none }
  (slots, started) = (lay_out(checklist, details, now), started_positions(checklist))
  for position in 0..slots.size {
    invariant every i in 0..position {
      not (checklist.is_ready(i) and will_be_held(checklist, slots, i, details.reopens_at))
    }

    proof slots_show_whats_ready(checklist, details, position, now)
    if not is_ready(slots, position) { continue }
    proof leg_agrees_with_start(checklist, details, position, now)
    leg = leg_for(slots, started, position, now)
    if leg.back_at() > details.reopens_at { return leg }
  }

  next = try waiting_positions(slots).first()
  proof leg_agrees_with_start(checklist, details, next, now)
  leg = leg_for(slots, started, next, now)
  if leg.back_at() > details.reopens_at { leg } else { none }
}

pub spec fn is_the_question(
  asked: Leg?,
  checklist: Checklist,
  details: Details,
  now: Moment,
) -> Bool {
  opaque
  if checklist.outcome is not :undecided or checklist.has_go_ahead { return asked is none }
  (slots, reopens_at) = (lay_out(checklist, details, now), details.reopens_at)
  next = waiting_positions(slots).first()
  position = asked?.position else slots.size

  // It's the first ready step in the list that needs a go-ahead, or else the one that's forecast to
  // start next, if that will.
  is_ready_one = checklist.is_ready(position)
  passed_over = if is_ready_one { position } else { slots.size }
  (every i in 0..passed_over {
    not (checklist.is_ready(i) and will_be_held(checklist, slots, i, reopens_at))
  })
    and match asked {
      some(leg) => (is_ready_one or leg.position == next)
        and will_be_held(checklist, slots, leg.position, reopens_at)
        and is_leg(leg, slots, started_positions(checklist), now)
      none => not will_be_held(checklist, slots, next else slots.size, reopens_at)
    }
}

// The team is never stuck: the lead is asked whenever a Start is held for the go-ahead.
pub proof fn lead_is_asked(checklist: Checklist, details: Details, position: Size, now: Moment) {
  require position < checklist.steps.size
  claim if checklist.outcome is :undecided
      and not checklist.has_go_ahead
      and now >= details.starts_at
      and checklist.is_ready(position) {
    needs_go_ahead = checklist.needs_go_ahead(checklist.steps[position], now, details.reopens_at)
    asked = held_step(checklist, details, now)
    if needs_go_ahead { asked is not none } else { asked?.position != position }
  }

  slots_show_whats_ready(checklist, details, position, now)
  unfold is_the_question(held_step(checklist, details, now), checklist, details, now)
}

// Whether a step will need the go-ahead, if it starts at its forecast time and before any other.
pub spec fn will_be_held(
  checklist: Checklist,
  slots: [Slot],
  position: Int,
  reopens_at: Moment,
) -> Bool {
  slots.get(position) is some(slot)
    and slot.status is :waiting
    and checklist.needs_go_ahead(slot.step, slot.starts_at, reopens_at)
}

// The board offers Start for just the steps that are ready, and forecasts that they start at once.
pub proof fn slots_show_whats_ready(
  checklist: Checklist,
  details: Details,
  position: Size,
  now: Moment,
) {
  require position < checklist.steps.size

  spec slots = lay_out(checklist, details, now)
  claim is_ready(slots, position) == checklist.is_ready(position)
  claim if checklist.is_ready(position) {
    slots[position].status is :waiting and slots[position].starts_at == max(now, details.starts_at)
  }

  prove every i in 0..slots.size {
    (slots[i].status is :finished) == checklist.has_finished(checklist.steps[i].id)
  }

  prove (slots[position].status is :waiting)
    == not checklist.has_started(checklist.steps[position].id)
}

proof fn slots_follow_the_work(checklist: Checklist, details: Details, now: Moment) {
  spec slots = lay_out(checklist, details, now)
  spec started = started_positions(checklist)
  claim every turn in 0..started.size {
    if checklist.work[turn].finished_at is none {
      slots[started[turn]].status is :running
        and slots[started[turn]].ends_at == max(checklist.due_at(turn), now)
    } else {
      slots[started[turn]].status is :finished
    }
  }

  claim started.sum(other => slots[other].step.minutes(:back))
    == checklist.started_steps().sum(step => step.minutes(:back))

  prove started.map(other => slots[other].step.minutes(:back))
    == checklist.started_steps().map(step => step.minutes(:back))
}

proof fn leg_agrees_with_start(
  checklist: Checklist,
  details: Details,
  position: Size,
  now: Moment,
) {
  spec slots = lay_out(checklist, details, now)

  require position < slots.size and slots[position].status is :waiting

  spec leg = leg_for(slots, started_positions(checklist), position, now)
  claim (leg.back_at() > details.reopens_at)
    == will_be_held(checklist, slots, position, details.reopens_at)

  slots_follow_the_work(checklist, details, now)
  spec slot = slots[position]
  prove slot.starts_at >= now and slot.ends_at == slot.starts_at + slot.step.length(:forward)
  prove leg.way_back == total_length(checklist.started_steps(), :back) + slot.step.length(:back)
  prove leg.latest_end >= (checklist.busy_until() else slot.starts_at)
  prove leg.latest_end == max(slot.ends_at, checklist.busy_until() else slot.starts_at)
}

// A Start needs the go-ahead just when it's after the step's "Start it by" time, or there's none.
pub proof fn held_after_its_latest_start(
  checklist: Checklist,
  step: Step,
  at: Moment,
  reopens_at: Moment,
) {
  require at >= Moment.epoch() and reopens_at.seconds() < 1 << 38
  claim checklist.needs_go_ahead(step, at, reopens_at)
    == not (checklist.latest_start(step, reopens_at) is some(start_by) and at <= start_by)
}
