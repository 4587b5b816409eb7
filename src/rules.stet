// The rules about a changeover, which `State.rules` applies to every change. They're written apart
// from the mutations' own checks, so that one slip can't loosen both.
//
// The store's proofs go by a function's claims before they look inside it. So the helpers here that
// walk a list have a small claim each, without which those proofs get lost in them.
import server/private_rows { Private }
import server/saved_state { Tx }
import ../share/checklist { Checklist, Span, Work }
import ../share/details { Side }
import ../share/steps { Step, StepDetails, total_length }
import ./roles { Role }
import ./state { Changeover, State }

// ## Who may change what

pub fn set_up_by_its_lead(before: State, after: State, tx: Tx) -> Bool {
  all_changes(before, after, (was, now) => {
    (none, some(added)) = (was, now) else return true
    is_lead(tx, added) and added.checklist == Checklist { steps: added.checklist.steps }
  })
}

pub fn team_changed_by_lead(before: State, after: State, tx: Tx) -> Bool {
  all_edits(before, after, (was, now) => {
    is_same = is_same_team(was.team, now.team) and now.lead_id == was.lead_id
    is_same or is_lead(tx, was) or tx.role >= Role.admin.rank()
  })
}

fn is_same_team(was: Map<Text, Side>, now: Map<Text, Side>) -> Bool {
  claim if identical(was, now) { result }

  now == was
}

pub fn decided_by_lead(before: State, after: State, tx: Tx) -> Bool {
  all_edits(before, after, (was, now) => {
    // Someone else ends a go-ahead by revising the changeover, or by starting a step that fits.
    is_ended = not now.checklist.has_go_ahead
      and (now.revision != was.revision or now.checklist.work.size > was.checklist.work.size)
    is_same = now.checklist.outcome == was.checklist.outcome
      and (now.checklist.has_go_ahead == was.checklist.has_go_ahead or is_ended)
      and now.details == was.details
    is_same or is_lead(tx, was)
  })
}

pub fn plan_written_by_team(before: State, after: State, tx: Tx) -> Bool {
  all_edits(before, after, (was, now) => {
    now.checklist.steps == was.checklist.steps
      or is_lead(tx, was)
      or (was.team.has(tx.user_id) and was.checklist.work.is_empty())
  })
}

// `recorded_in_turn` only lets the latest undo job change, so this only looks at that one's owner.
pub fn recorded_by_owner(before: State, after: State, tx: Tx) -> Bool {
  all_edits(before, after, (was, now) => {
    Checklist { steps, work, undoing, .. } = now.checklist
    owns_work = work == was.checklist.work or steps.any(step => {
      step.details.owner_id == tx.user_id and touches_only(was.checklist.work, work, step.id)
    })

    owns_undoing = work.get(work.size - undoing.size) is some(undone) and owns(tx, steps, undone)
    is_lead(tx, was) or (owns_work and (undoing == was.checklist.undoing or owns_undoing))
  })
}

pub fn touches_only(was: [Work], now: [Work], step_id: Str) -> Bool {
  claim if now == was { result }

  every i in 0..now.size { was.get(i) == now[i] or now[i].step_id == step_id }
}

fn owns(tx: Tx, steps: [Step], work: Work) -> Bool {
  steps.any(step => step.id == work.step_id and step.details.owner_id == tx.user_id)
}

// Every line is signed and dated by the change that adds it. An admin who isn't on the team can
// only have changed the team.
pub fn logged_by_its_author(before: State, after: State, tx: Tx) -> Bool {
  after.log.all_changes(before.log, ((id, _), was, now) => {
    (none, some(added)) = (was, now) else return true
    entry = added.read(private_rows.read_as(id)) else return false
    is_on_team = opened(after.changeovers.get(id))?.team.has(tx.user_id) else return false
    entry.author_id == tx.user_id
      and entry.at == tx.now
      and (is_on_team or (entry.kind is :team and tx.role >= Role.admin.rank()))
  })
}

// ## The times

pub fn times_moved_fairly(before: State, after: State, tx: Tx) -> Bool {
  all_edits(before, after, (was, now) => {
    is_start_fair = now.details.starts_at == was.details.starts_at or now.checklist.work.is_empty()
    is_reopening_fair = now.details.reopens_at == was.details.reopens_at
      or (now.details.reopens_at > tx.now and not now.checklist.has_go_ahead)
    is_start_fair and is_reopening_fair
  })
}

pub fn nothing_starts_early(before: State, after: State, tx: Tx) -> Bool {
  all_edits(before, after, (was, now) => {
    now.checklist.work.size <= was.checklist.work.size or tx.now >= was.details.starts_at
  })
}

// ## The work

pub fn decision_is_true(before: State, after: State, tx: Tx) -> Bool {
  all_checklists(before, after, (was, now) => {
    if was.outcome is not :undecided { return true }
    match now.outcome {
      :undecided => true
      :retreat(at) => at == tx.now
      :complete(at) => at == tx.now
        and not now.steps.is_empty()
        and now.steps.all(step => now.has_finished(step.id))
    }
  })
}

pub fn decision_is_final(before: State, after: State) -> Bool {
  all_checklists(before, after, (was, now) => {
    is_kept = was.outcome is :undecided or now.outcome == was.outcome
    is_kept and (now.outcome is :undecided or now.work == was.work)
  })
}

// A step's details can still be corrected in a retreat, so this only compares the ids.
pub fn list_fixed_by_decision(before: State, after: State) -> Bool {
  all_checklists(before, after, (was, now) => {
    now.outcome is :undecided or now.steps.map(step => step.id) == was.steps.map(step => step.id)
  })
}

// `list_fixed_by_decision` keeps each step at its position.
pub fn orders_to_stop_stay(before: State, after: State) -> Bool {
  all_checklists(before, after, (was, now) => {
    now.outcome is not :retreat(_) or keeps_orders_to_stop(was, now)
  })
}

// The order goes to the step's owner as the retreat is called, and then never moves.
pub fn keeps_orders_to_stop(was: Checklist, now: Checklist) -> Bool {
  every i in 0..min(was.steps.size, now.steps.size) {
    step = was.steps[i]
    now.told_to_stop(now.steps[i])
      == if was.outcome is :retreat(_) { was.told_to_stop(step) } else { step.details.owner_id }
  }
}

pub fn closed_once_over(before: State, after: State) -> Bool {
  all_edits(before, after, (was, now) => {
    // A new field won't compile until it's listed here.
    Changeover { details, checklist, lead_id: _, team: _, revision: _ } = now
    not is_over(was.checklist) or (details == was.details and checklist == was.checklist)
  })
}

fn is_over(checklist: Checklist) -> Bool {
  Checklist { work, undoing, outcome, .. } = checklist
  match outcome {
    :undecided => false
    :retreat(_) => undoing.size == work.size and undoing.all(job => job.finished_at is not none)
    :complete(_) => true
  }
}

pub fn undone_only_in_retreat(before: State, after: State) -> Bool {
  all_checklists(before, after, (was, now) => {
    was.outcome is :retreat(_) or now.undoing == was.undoing
  })
}

// A checklist's own `where` keeps every recorded step in the list.
pub fn started_steps_stay(before: State, after: State) -> Bool {
  all_checklists(before, after, (was, now) => {
    now.work.size >= was.work.size and (now.steps == was.steps or keeps_started(was, now.steps))
  })
}

// Each started step has its title and its choice, and nothing above it that wasn't there before.
pub fn keeps_started(was: Checklist, now: [Step]) -> Bool {
  claim if was.work.is_empty() { result }

  every i in 0..was.steps.size {
    not was.has_started(was.steps[i].id) or every j in 0..now.size {
      now[j].id != was.steps[i].id
        or (now[j].details.title == was.steps[i].details.title
          and now[j].details.waits_for == was.steps[i].details.waits_for
          and every k in 0..j { is_among(was.steps[..i], now[k].id) })
    }
  }
}

pub fn chosen_steps_stay_above(before: State, after: State) -> Bool {
  all_checklists(
    before,
    after,
    (was, now) => now.steps == was.steps or are_choices_above(now.steps),
  )
}

pub fn are_choices_above(steps: [Step]) -> Bool {
  claim if steps.is_empty() { result }

  every i in 0..steps.size {
    steps[i].details.waits_for.chosen_ids().all(id => is_among(steps[..i], id))
  }
}

fn is_among(steps: [Step], id: Str) -> Bool { steps.any(step => step.id == id) }

pub fn started_only_when_ready(before: State, after: State) -> Bool {
  all_checklists(before, after, (was, now) => now.work.size <= was.work.size or was_ready(was, now))
}

// Whether all that a newly started step waits for had finished.
pub fn was_ready(was: Checklist, now: Checklist) -> Bool {
  claim if now.work.size <= was.work.size { result }

  started = now.work.get(was.work.size) else return true
  every i in 0..now.steps.size {
    now.steps[i].id != started.step_id or every j in 0..i {
      not now.steps[i].waits_for(now.steps[j]) or was.has_finished(now.steps[j].id)
    }
  }
}

pub fn recorded_in_turn(before: State, after: State, tx: Tx) -> Bool {
  all_checklists(before, after, (was, now) => {
    is_work_fair = now.work == was.work
      or work_follows(was.work, now.work, tx.now)
      or takes_back_a_finish(was, now.work, tx.now)
    is_work_fair and undoing_follows(was.undoing, now.undoing, tx.now)
  })
}

// A change may start one step, or finish what's running.
pub fn work_follows(was: [Work], now: [Work], at: Moment) -> Bool {
  claim if result { now.size >= was.size }

  if now.get(was.size) is some(started) {
    return now == was + [Work { step_id: started.step_id, started_at: at }]
  }

  now.size == was.size and every i in 0..was.size {
    now[i] == was[i]
      or (was[i].finished_at is none and now[i] == Work { ..was[i], finished_at: at })
  }
}

// Or it may take back one finish, within 10 minutes, if no step has started on the strength of it.
pub fn takes_back_a_finish(was: Checklist, now: [Work], at: Moment) -> Bool {
  claim if result { now.size == was.work.size }

  now.size == was.work.size and any turn in 0..now.size {
    is_taken_back(was.work[turn], now[turn], at)
      and (every other in 0..now.size { other == turn or now[other] == was.work[other] })
      and not is_relied_on(was, was.position_started(turn))
  }
}

fn is_taken_back(was: Work, now: Work, at: Moment) -> Bool {
  was.finished_at is some(finish)
    and -10m <= at - finish <= 10m
    and now.taken_back > was.taken_back
    and now == Work { ..was, finished_at: none, taken_back: now.taken_back }
}

fn is_relied_on(checklist: Checklist, position: Size) -> Bool {
  steps = checklist.steps
  any below in position + 1..steps.size {
    steps[below].waits_for(steps[position]) and checklist.has_started(steps[below].id)
  }
}

// A change may finish the undo job that's running, or start the next if none is.
fn undoing_follows(was: [Span], now: [Span], at: Moment) -> Bool {
  if now == was { return true }
  if was.last() is some(last) and last.finished_at is none {
    return now == was[..was.size - 1] + [Span { ..last, finished_at: at }]
  }

  now == was + [Span { started_at: at }]
}

// ## The go-ahead

// A step that crosses needs a go-ahead, and leaves it standing. One that fits ends it.
pub fn crossed_only_with_go_ahead(before: State, after: State) -> Bool {
  all_edits(before, after, (was, now) => {
    Checklist { work, has_go_ahead, .. } = now.checklist
    if work.size <= was.checklist.work.size { return true }
    fits = leaves_way_back(now.checklist, now.details.reopens_at)
    if fits { not has_go_ahead } else { was.checklist.has_go_ahead and has_go_ahead }
  })
}

// Whether everything could be undone in time, once each running step is due.
pub fn leaves_way_back(checklist: Checklist, reopens_at: Moment) -> Bool {
  claim if checklist.work.is_empty() { result }

  way_back = total_length(checklist.started_steps(), :back)
  every turn in 0..checklist.work.size {
    checklist.work[turn].finished_at is not none or checklist.due_at(turn) + way_back <= reopens_at
  }
}

// No step can start after a decision, so a go-ahead counts for nothing then.
pub fn go_ahead_keeps_its_terms(before: State, after: State) -> Bool {
  all_edits(before, after, (was, now) => {
    has_same_terms(was, now)
      or not now.checklist.has_go_ahead
      or was.checklist.outcome is not :undecided
  })
}

// The lead's answer names a revision, so one that's still the latest has the terms that they read.
pub fn new_terms_get_a_revision(before: State, after: State) -> Bool {
  all_edits(before, after, (was, now) => {
    now.revision > was.revision or (now.revision == was.revision and has_same_terms(was, now))
  })
}

fn has_same_terms(was: Changeover, now: Changeover) -> Bool {
  now.checklist.steps == was.checklist.steps
    and now.details.starts_at == was.details.starts_at
    and now.details.reopens_at == was.details.reopens_at
    and now.lead_id == was.lead_id
}

// ## Room

// Only `Meter.let_in` moves the meter, and it claims that there was room. A plan's minutes can be
// corrected without it, once work has begun.
pub fn growth_takes_its_room(before: State, after: State) -> Bool {
  at_most_corrects_minutes = all_changes(before, after, (old_row, new_row) => {
    (some(was), some(now)) = (old_row, new_row) else return old_row == new_row
    now.checklist.steps == was.checklist.steps
      or (not was.checklist.work.is_empty()
        and is_same_but_for_minutes(was.checklist.steps, now.checklist.steps))
  })

  adds_no_note = after.log.all_changes(before.log, ((id, _), _, now) => {
    added = now else return true
    added.read(private_rows.read_as(id))?.kind != :note
  })

  after.meter.total > before.meter.total or (at_most_corrects_minutes and adds_no_note)
}

pub fn is_same_but_for_minutes(was: [Step], now: [Step]) -> Bool {
  claim if result { now.size == was.size }

  now.size == was.size and every i in 0..was.size {
    StepDetails { do_minutes, undo_minutes, .. } = now[i].details
    now[i] == Step { ..was[i], details: StepDetails { ..was[i].details, do_minutes, undo_minutes } }
  }
}

// ## Helpers

// Tests each changeover that has been added, edited or removed. It's none where it doesn't exist.
fn all_changes(before: State, after: State, rule: fn(Changeover?, Changeover?) -> Bool) -> Bool {
  after.changeovers.all_changes(before.changeovers, (_, was, now) => rule(opened(was), opened(now)))
}

// Tests each changeover that was there before the change, and still is.
fn all_edits(before: State, after: State, rule: fn(Changeover, Changeover) -> Bool) -> Bool {
  all_changes(before, after, (old_row, new_row) => {
    (some(was), some(now)) = (old_row, new_row) else return true
    rule(was, now)
  })
}

fn all_checklists(before: State, after: State, rule: fn(Checklist, Checklist) -> Bool) -> Bool {
  all_edits(before, after, (was, now) => rule(was.checklist, now.checklist))
}

fn opened(row: Private<Changeover>?) -> Changeover? {
  stored = try row
  stored.read(private_rows.read_as(stored.owner))
}

fn is_lead(tx: Tx, changeover: Changeover) -> Bool {
  tx.user_id == changeover.lead_id and tx.role >= Role.lead.rank()
}
