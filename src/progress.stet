// How a checklist moves on, and what each refusal tells the person. Who may ask is in access.stet.
// The store's rules would all hold if everything were refused, so claims here say exactly when each
// move is accepted. Those for `start_step` and `take_back_finish` are at the end, under "Proofs".
import calls { invalid }
import ../share/checklist { Checklist, Span, Work }
import ../share/details { Details }
import ../share/forecast
import ../share/steps { Step, total_length }
import ./rules

pub fn start_step(edit checklist: Checklist, position: Size, details: Details, now: Moment) {
  require position < checklist.steps.size
  claim if succeeds {
    old checklist.outcome is :undecided
      and now >= details.starts_at
      and checklist.work.size == old checklist.work.size + 1
      and rules.work_follows(old checklist.work, checklist.work, now)
      and rules.touches_only(old checklist.work, checklist.work, checklist.steps[position].id)
      and rules.was_ready(old checklist, checklist)
      and checklist.has_go_ahead == not rules.leaves_way_back(checklist, details.reopens_at)
      and (old checklist.has_go_ahead or not checklist.has_go_ahead)
  }

  check_going_forward(checklist, "No forward step can start.")
  step_id = copy checklist.steps[position].id
  if checklist.has_started(step_id) { fail invalid(already_started) }
  if checklist.first_awaited(position) is some(awaited) { fail invalid(comes_first(awaited)) }
  if now < details.starts_at {
    fail invalid("It isn't time to begin yet. The lead can bring the start forward.")
  }

  crosses = back_at(checklist, position, now) > details.reopens_at
  if crosses and not checklist.has_go_ahead {
    fail invalid("This step would cross the turning point, so it needs the lead's go-ahead.")
  }

  // If the way back is still open, the lead is asked again before it's given up.
  if not crosses { checklist.has_go_ahead = false }
  spec before = checklist
  checklist.work.push(Work { step_id, started_at: now })
  proof start_adds_its_minutes(before, checklist, position, now, details.reopens_at)
}

proof fn start_adds_its_minutes(
  was: Checklist,
  now: Checklist,
  position: Size,
  at: Moment,
  reopens_at: Moment,
) {
  require position < was.steps.size and now.steps == was.steps
  require now.work == was.work + [Work { step_id: was.steps[position].id, started_at: at }]
  claim rules.leaves_way_back(now, reopens_at)
    == not was.needs_go_ahead(was.steps[position], at, reopens_at)

  spec step = was.steps[position]
  prove every turn in 0..was.work.size { now.position_started(turn) == was.position_started(turn) }
  prove now.position_started(was.work.size) == position
  prove now.started_steps() == was.started_steps() + [step]
  prove total_length(now.started_steps(), :back)
    == total_length(was.started_steps(), :back) + step.length(:back)
  prove every turn in 0..was.work.size { now.due_at(turn) == was.due_at(turn) }
  prove now.due_at(was.work.size) == at + step.length(:forward)
}

// When everything would be undone, if this step started now and the team turned back once it and
// all that are running had ended.
fn back_at(checklist: Checklist, position: Size, now: Moment) -> Moment {
  require position < checklist.steps.size
  claim every reopens_at: Moment {
    (result > reopens_at) == checklist.needs_go_ahead(checklist.steps[position], now, reopens_at)
  }

  step = checklist.steps[position]
  latest_end = max(now + step.length(:forward), checklist.busy_until() else now)
  latest_end + (total_length(checklist.started_steps(), :back) + step.length(:back))
}

pub spec fn held(checklist: Checklist, details: Details, now: Moment) -> Step? {
  forecast.held_step(checklist, details, now)?.slot.step
}

// Returns whether there was one to end. Once a changeover is over, its checklist stays as it was.
pub fn end_go_ahead(edit checklist: Checklist) -> Bool {
  claim result == (old checklist.has_go_ahead and not (old checklist).phase().is_over())
  claim checklist.has_go_ahead == (old checklist.has_go_ahead and not result)

  if not checklist.has_go_ahead or checklist.phase().is_over() { return false }
  checklist.has_go_ahead = false
  true
}

pub fn finish_step(edit checklist: Checklist, step_id: Str, now: Moment) {
  claim succeeds
    == (old checklist.outcome is :undecided
      and (old checklist).has_started(step_id)
      and not (old checklist).has_finished(step_id))
  claim if succeeds {
    checklist.work.any(it => it.step_id == step_id and it.finished_at == now)
  }

  claim if succeeds {
    checklist.work.size == old checklist.work.size
      and rules.work_follows(old checklist.work, checklist.work, now)
      and rules.touches_only(old checklist.work, checklist.work, step_id)
  }

  check_going_forward(checklist, "Stop this step, since it has to be undone.")
  turn = checklist.work.find_where(it => it.step_id == step_id) else fail invalid(not_started)
  if checklist.work[turn].finished_at is not none { fail invalid(already_finished) }
  checklist.work[turn].finished_at = now
}

// `seen` is the step's record as the person read it.
pub fn take_back_finish(edit checklist: Checklist, seen: Work, now: Moment) {
  claim if succeeds {
    old checklist.outcome is :undecided
      and checklist.work.size == old checklist.work.size
      and rules.takes_back_a_finish(old checklist, checklist.work, now)
      and rules.touches_only(old checklist.work, checklist.work, seen.step_id)
  }

  check_going_forward(checklist, "If you're still at work on this step, stop now.")
  turn = checklist.work.find_where(it => it.step_id == seen.step_id) else fail invalid(not_started)
  if checklist.work[turn] != seen { fail invalid("That finish has already been taken back.") }
  if seen.finished_at is none { fail invalid("That hasn't been finished yet.") }
  if not seen.is_soon_enough_to_take_back(now) {
    fail invalid("It's too late. A finish can only be taken back within 10 minutes of it.")
  }

  if checklist.first_follower(checklist.position_started(turn)) is some(follower) {
    title = follower.details.title
    fail invalid(
      "“{title}” waits for this step and has started, so the finish can't be taken back."
    )
  }

  checklist.work[turn].finished_at = none
  checklist.work[turn].taken_back += 1
}

pub fn call_retreat(edit checklist: Checklist, now: Moment) {
  // Neither the clock nor the state of the work can keep the lead from turning back.
  claim succeeds == (old checklist.outcome is :undecided)
  claim if succeeds {
    checklist == Checklist { ..old checklist, outcome: :retreat(now) }
  }

  check_going_forward(checklist, "There's no need to call it again.")
  checklist.outcome = :retreat(now)
}

pub fn declare_complete(edit checklist: Checklist, now: Moment) {
  claim succeeds
    == (old checklist.outcome is :undecided
      and checklist.steps.size > 0
      and every step in checklist.steps { checklist.has_finished(step.id) })
  claim if succeeds {
    checklist == Checklist { ..old checklist, outcome: :complete(now) }
  }

  check_going_forward(checklist, "That can't be taken back.")
  if not checklist.is_all_done() { fail invalid("The steps aren't all finished yet.") }
  checklist.outcome = :complete(now)
}

pub fn start_undo(edit checklist: Checklist, step_id: Str, now: Moment) {
  claim succeeds
    == (checklist.outcome is :retreat(_)
      and (old checklist.undoing).last() is none | some(Span { finished_at: some(_), .. })
      and checklist.work.get(checklist.work.size - 1 - old checklist.undoing.size)?.step_id
        == step_id)
  claim if succeeds {
    checklist.undoing == old checklist.undoing + [Span { started_at: now }]
  }

  job = undo_position(checklist, step_id)
  if job < checklist.undoing.size { fail invalid(already_started) }
  unfinished = checklist.finished_count(:back)
  if unfinished < job { fail invalid(comes_first(checklist.undo_list()[unfinished])) }
  checklist.undoing.push(Span { started_at: now })
}

pub fn finish_undo(edit checklist: Checklist, step_id: Str, now: Moment) {
  claim succeeds
    == (checklist.outcome is :retreat(_)
      and (old checklist.undoing).last() is some(Span { finished_at: none, .. })
      and checklist.work[checklist.work.size - checklist.undoing.size].step_id == step_id)
  claim if succeeds { checklist.undoing.last()?.finished_at == now }

  job = undo_position(checklist, step_id)
  if job >= checklist.undoing.size { fail invalid(not_started) }
  if job < checklist.finished_count(:back) { fail invalid(already_finished) }
  checklist.undoing[job].finished_at = now
}

// Where a step is in the undo list.
fn undo_position(checklist: Checklist, step_id: Str) -> Size {
  if checklist.outcome is not :retreat(_) { fail invalid("The lead hasn't called a retreat.") }
  turn = checklist.work.find_where(it => it.step_id == step_id)
    else fail invalid("That step never started, so there's nothing to undo.")
  checklist.work.size - 1 - turn
}

pub fn check_going_forward(checklist: Checklist, advice: Str) {
  match checklist.outcome {
    :undecided => {}
    :retreat(_) => fail invalid("The lead has called a retreat. {advice}")
    :complete(_) => fail invalid("This changeover has been declared complete.")
  }
}

const already_started = "That has already been started."
const not_started = "That hasn't been started yet."
const already_finished = "That has already been finished."

fn comes_first(step: Step) -> Text { "“{step.details.title}” comes first." }

// ## Proofs

// Nothing calls this. Its claims aren't on `start_step`, since they'd swamp the store's proofs.
pub fn start_is_accepted(edit checklist: Checklist, position: Size, details: Details, now: Moment) {
  require position < checklist.steps.size
  spec is_its_turn = old checklist.outcome is :undecided
    and (old checklist).is_ready(position)
    and now >= details.starts_at
  spec needs_go_ahead =
    (old checklist).needs_go_ahead(old checklist.steps[position], now, details.reopens_at)
  claim succeeds == (is_its_turn and (old checklist.has_go_ahead or not needs_go_ahead))
  claim if succeeds {
    checklist.work
      == old checklist.work + [Work { step_id: checklist.steps[position].id, started_at: now }]
  }

  // The lead's card asks for a go-ahead whenever this needs one, so the team is never stuck.
  claim if is_its_turn and fails { held(old checklist, details, now) is not none }

  // Sums of times are clamped in the far future, so the rest stop at about the year 10,000.
  spec is_in_range = now >= Moment.epoch() and details.reopens_at.seconds() < 1 << 38

  // "Start it by" is right to the microsecond.
  claim if is_in_range and is_its_turn and not old checklist.has_go_ahead {
    succeeds
      == ((old checklist).latest_start(checklist.steps[position], details.reopens_at)
          is some(start_by)
        and now <= start_by)
  }

  // Nobody gives up the way back just by pressing Start: there's still time to undo it all, now and
  // when each running step is due.
  claim if is_in_range and succeeds and not checklist.has_go_ahead {
    now <= checklist.turning_point(details.reopens_at) and every turn in 0..checklist.work.size {
      checklist.work[turn].finished_at is not none
        or checklist.due_at(turn) <= checklist.turning_point(details.reopens_at)
    }
  }

  proof forecast.lead_is_asked(checklist, details, position, now)
  start_step(edit checklist, position, details, now)
}

// Nor does anything call this, which has the long claims about `take_back_finish`.
pub fn take_back_is_accepted(edit checklist: Checklist, seen: Work, now: Moment) {
  spec was = old checklist
  spec is_fresh = seen.finished_at is some(at) and (now.micros() - at.micros()).abs() <= 600_000_000
  spec is_relied_on = any j in 0..was.steps.size {
    was.has_started(was.steps[j].id) and any i in 0..j {
      was.steps[i].id == seen.step_id and was.steps[j].waits_for(was.steps[i])
    }
  }

  claim succeeds
    == (was.outcome is :undecided and was.work.has(seen) and is_fresh and not is_relied_on)

  // The step is running again, and the plan, the go-ahead and every other record are as they were.
  claim checklist == Checklist { ..was, work: checklist.work }
  claim checklist.work.size == was.work.size and every turn in 0..was.work.size {
    if succeeds and was.work[turn].step_id == seen.step_id {
      checklist.work[turn].step_id == seen.step_id
        and checklist.work[turn].started_at == seen.started_at
        and checklist.work[turn].finished_at is none
        and checklist.work[turn].taken_back > seen.taken_back
    } else {
      checklist.work[turn] == was.work[turn]
    }
  }

  // It wins no time, and drops nothing from a retreat.
  claim checklist.started_steps() == was.started_steps()
  claim every reopens_at: Moment {
    checklist.turning_point(reopens_at) == was.turning_point(reopens_at)
  }

  // No step is left running or finished ahead of one that it waits for.
  claim if is_in_order(was) { is_in_order(checklist) }

  take_back_finish(edit checklist, seen, now)
}

spec fn is_in_order(checklist: Checklist) -> Bool {
  steps = checklist.steps
  every j in 0..steps.size {
    every i in 0..j {
      if checklist.has_started(steps[j].id) and steps[j].waits_for(steps[i]) {
        checklist.has_finished(steps[i].id)
      }
    }
  }
}
