// Writing the list of steps, and correcting it while the work goes on.
import calls { Edit, Seen }
import server/backend { After, Tx, User }
import ../share/checklist { Checklist }
import ../share/steps { DoMinutes, Step, StepDetails, UndoMinutes }
import ./access
import ./account { name_of }
import ./room { Reading }
import ./rules
import ./state { Changeover, State }

// Each change saves the whole list and sends it to every open screen, so it has to stay small.
const max_steps = 300

export mutation add(_: User, id: Text, details: StepDetails) -> After<Adding, ()> {
  After(Adding { id, details, reading: room.reading() })
}

data Adding { id: Text, details: StepDetails, reading: Reading }

Adding is backend.Change {
  fn save(self, user: User, edit db: State, edit tx: Tx) {
    var changeover = access.changeover(db, user, @id, :edit_plan)
    check_undecided(changeover.checklist)
    check_owner(changeover, @details)
    if changeover.checklist.steps.size >= max_steps {
      fail calls.invalid("A changeover can have up to {max_steps} steps.")
    }

    take_room(edit db, @reading, changeover, room.step_bytes(@details))
    push_step(edit changeover.checklist, Step { id: tx.new_id(), details: @details })
    save_revised(edit db, edit tx, @id, changeover, "Added “{@details.title}”")
  }
}

// A step that has started can still get a new owner or a better estimate, since the turning point
// is only as good as the undo minutes.
export mutation update(
  _: User,
  id: Text,
  step_id: Text,
  change: Edit<StepDetails>,
) -> After<Updating, StepDetails> {
  After(Updating { id, step_id, change, reading: room.reading() })
}

data Updating { id: Text, step_id: Text, change: Edit<StepDetails>, reading: Reading }

Updating is backend.Change {
  fn save(self, user: User, edit db: State, edit tx: Tx) -> StepDetails {
    var changeover = access.changeover(db, user, @id, :edit_plan)
    if changeover.checklist.phase().is_over() {
      fail calls.invalid("This changeover is over, so its steps can't be changed.")
    }

    position = position_of(changeover.checklist, @step_id)
    was = copy changeover.checklist.steps[position].details
    details = @change.over(was)

    // Correcting the minutes is part of work that's under way. Any other save takes room, even one
    // that changes nothing, since its reply is kept for a day.
    if changeover.checklist.work.is_empty() or not changes_only_minutes(was, details) {
      take_room(edit db, @reading, changeover, room.step_bytes(details))
    }

    if details == was { return was }
    check_owner(changeover, details)
    change_step(edit changeover.checklist, position, details)
    text = "Changed “{was.title}”: {differences(db, changeover.checklist.steps, was, details)}"
    save_revised(edit db, edit tx, @id, changeover, text)
    details
  }
}

fn changes_only_minutes(was: StepDetails, now: StepDetails) -> Bool {
  now != was
    and now == StepDetails { ..was, do_minutes: now.do_minutes, undo_minutes: now.undo_minutes }
}

export mutation remove(_: User, id: Text, seen: Seen<Step>) -> After<Removing, ()> {
  After(Removing { id, seen, reading: room.reading() })
}

data Removing { id: Text, seen: Seen<Step>, reading: Reading }

Removing is backend.Change {
  fn save(self, user: User, edit db: State, edit tx: Tx) {
    var changeover = access.changeover(db, user, @id, :edit_plan)
    position = waiting_position(changeover.checklist, @seen.value.id)
    @seen.check_unchanged(changeover.checklist.steps[position])
    take_room(edit db, @reading, changeover, 0)
    step = remove_step(edit changeover.checklist, position)
    save_revised(edit db, edit tx, @id, changeover, "Removed “{step.details.title}”")
  }
}

// Puts a step just before another, or last if `before` is none.
export mutation move(_: User, id: Text, step_id: Text, before: Text?) -> After<Moving, ()> {
  After(Moving { id, step_id, before, reading: room.reading() })
}

data Moving { id: Text, step_id: Text, before: Text?, reading: Reading }

Moving is backend.Change {
  fn save(self, user: User, edit db: State, edit tx: Tx) {
    var changeover = access.changeover(db, user, @id, :edit_plan)
    from = waiting_position(changeover.checklist, @step_id)
    gap = match @before {
      some(next_id) => position_of(changeover.checklist, next_id)
      none => changeover.checklist.steps.size
    }

    take_room(edit db, @reading, changeover, 0)
    to = if gap > from { gap - 1 } else { gap }
    if to == from { return }
    move_step(edit changeover.checklist, from, to)
    text = "Moved “{changeover.checklist.steps[to].details.title}” to be step {to + 1}"
    save_revised(edit db, edit tx, @id, changeover, text)
  }
}

fn take_room(edit db: State, reading: Reading, changeover: Changeover, bytes: Size) {
  // The store's proofs go by this claim and the one in `differences`, and give up without them.
  claim if succeeds { db.meter.total > old db.meter.total + bytes }

  db.take_room(reading, bytes, plan_bytes: room.plan_bytes(changeover.checklist.steps) + bytes)
}

fn save_revised(edit db: State, edit tx: Tx, id: Str, take changeover: Changeover, text: Str) {
  line = changeover.revise(text)
  db.save(edit tx, id, changeover, :plan, line)
}

pub fn position_of(checklist: Checklist, step_id: Str) -> Size {
  checklist.position_of(step_id)
    else fail calls.invalid("That step has been removed from the plan.")
}

fn waiting_position(checklist: Checklist, step_id: Str) -> Size {
  check_undecided(checklist)
  position = position_of(checklist, step_id)
  if checklist.has_started(step_id) { fail calls.invalid(keeps_place(checklist.steps[position])) }
  position
}

// The store's proofs go by the claims of these four, which say what its rules ask of a new list.
spec fn is_fair_list(was: Checklist, now: [Step]) -> Bool {
  rules.keeps_started(was, now) and rules.are_choices_above(now)
}

fn push_step(edit checklist: Checklist, take step: Step) {
  claim if succeeds { is_fair_list(old checklist, checklist.steps) }

  checklist.steps.push(step)
  check_new_choice(checklist.steps)
}

fn change_step(edit checklist: Checklist, position: Size, details: StepDetails) {
  require position < checklist.steps.size
  claim if succeeds { is_fair_list(old checklist, checklist.steps) }
  claim checklist.steps.map(step => step.id) == (old checklist.steps).map(step => step.id)
  claim if checklist.outcome is :retreat(_) { rules.keeps_orders_to_stop(old checklist, checklist) }
  claim if changes_only_minutes(old checklist.steps[position].details, details) {
    rules.is_same_but_for_minutes(old checklist.steps, checklist.steps)
  }

  step = copy checklist.steps[position]
  if checklist.has_started(step.id) { check_still_the_same_step(step.details, details) }
  if checklist.outcome is :retreat(_) and details.owner_id != step.details.owner_id {
    checklist.former_owners[step.id] = checklist.told_to_stop(step)
  }

  checklist.steps[position].details = details
  check_new_choice(checklist.steps)
}

fn remove_step(edit checklist: Checklist, position: Size) -> Step {
  require position < checklist.steps.size
  claim if succeeds { is_fair_list(old checklist, checklist.steps) }

  step = checklist.steps.remove(position)
  check_rearranged(checklist.steps, step)
  step
}

fn move_step(edit checklist: Checklist, from: Size, to: Size) {
  require from < checklist.steps.size and to < checklist.steps.size
  claim if succeeds { is_fair_list(old checklist, checklist.steps) }

  // A step can go down past one that has started, but not up.
  if checklist.steps[min(to, from)..from].first_where(it => checklist.has_started(it.id))
      is some(started) {
    fail calls.invalid(keeps_place(started))
  }

  step = checklist.steps.remove(from)
  checklist.steps.insert(to, step)
  check_rearranged(checklist.steps, step)
}

fn keeps_place(started: Step) -> Text {
  "“{started.details.title}” has started, so it keeps its place in the list."
}

fn check_still_the_same_step(was: StepDetails, now: StepDetails) {
  if now.title != was.title {
    fail calls.invalid("This step has started, so it has to stay “{was.title}”.", field: "title")
  }

  if now.waits_for != was.waits_for {
    fail calls.invalid(
      "This step has started, so what it waits for can't be changed.",
      field: "waits_for",
    )
  }
}

// The first step that has chosen one that isn't above it.
fn stranded(plan: [Step]) -> Step? {
  claim (result is none) == rules.are_choices_above(plan)

  var above = Set<Text>()
  for i, step in plan {
    invariant every id: Text { above.has(id) == plan[..i].any(it => it.id == id) }
    invariant rules.are_choices_above(plan[..i])

    if not step.details.waits_for.chosen_ids().all(id => above.has(id)) { return step }
    above.add(step.id)
  }

  none
}

fn check_new_choice(plan: [Step]) {
  claim succeeds == rules.are_choices_above(plan)

  if stranded(plan) is not none {
    fail calls.invalid(
      "A step can only wait for steps that are above it in this plan.",
      field: "waits_for",
    )
  }
}

// `plan` is as it would be once `moved` had been moved or removed.
fn check_rearranged(plan: [Step], moved: Step) {
  claim succeeds == rules.are_choices_above(plan)

  waiter = stranded(plan) else return
  title = waiter.details.title
  fail calls.invalid(
    if waiter.id == moved.id {
      "“{title}” waits for {waiter.details.waits_for.in_words(plan)}, so it can't go that high."
    } else {
      "“{title}” waits for “{moved.details.title}”, so that has to stay above it."
    }
  )
}

fn check_undecided(checklist: Checklist) {
  match checklist.outcome {
    :undecided => {}
    :retreat(_) => fail calls.invalid("A retreat has been called, so the list of steps is fixed.")
    :complete(_) =>
      fail calls.invalid("This changeover is complete, so the list of steps is fixed.")
  }
}

fn check_owner(changeover: Changeover, details: StepDetails) {
  if not changeover.team.has(details.owner_id) {
    fail calls.invalid("Choose an owner who is on the team.", field: "owner_id")
  }
}

fn differences(db: State, plan: [Step], was: StepDetails, now: StepDetails) -> Text {
  claim if was == now { result.is_empty() }

  var parts = List<Text>()
  if now.title != was.title { parts.push("renamed to “{now.title}”") }
  if now.owner_id != was.owner_id { parts.push("given to {name_of(db.names, now.owner_id)}") }
  if now.do_minutes != was.do_minutes {
    parts.push("minutes to do from {was.do_minutes} to {now.do_minutes}")
  }

  if now.undo_minutes != was.undo_minutes {
    parts.push("minutes to undo from {was.undo_minutes} to {now.undo_minutes}")
  }

  if now.how_to_do != was.how_to_do or now.how_to_undo != was.how_to_undo {
    parts.push("new instructions")
  }

  if now.waits_for != was.waits_for { parts.push("now waits for {now.waits_for.in_words(plan)}") }
  parts.join(", ")
}

// ## Proofs

// Nothing calls this. However little room `reading` finds, the lead can put right the minutes that
// the turning point and the forecast rest on.
pub fn correction_is_accepted(
  user: User,
  edit db: State,
  edit tx: Tx,
  id: Text,
  step: Step,
  do_minutes: DoMinutes,
  undo_minutes: UndoMinutes,
  reading: Reading,
) {
  spec is_due = access.as_saved(old db, id) is some(was)
    and access.is_permitted(user, was, :decide)
    and was.checklist.phase() is :under_way | :retreating
    and was.checklist.steps.has(step)
    and rules.are_choices_above(was.checklist.steps)
    and (do_minutes != step.details.do_minutes or undo_minutes != step.details.undo_minutes)
  claim if is_due { succeeds }
  claim if is_due {
    access.as_saved(db, id) is some(now) and now.checklist.steps.any(it => {
      it.id == step.id
        and it.details.do_minutes == do_minutes
        and it.details.undo_minutes == undo_minutes
    })
  }

  change = Edit.of(step.details, StepDetails { ..step.details, do_minutes, undo_minutes })
  _ = Updating { id, step_id: step.id, change, reading }.save(user, edit db, edit tx)
}
