// The mutations that write the list of steps, and correct it while the work goes on. plan_list.stet
// makes each change, plan_refusals.stet says why one can't be made, and plan_wording.stet has the
// log's lines.
import calls { Edit, Seen }
import server/backend { After, Tx, User }
import ../share/checklist { Checklist }
import ../share/steps { DoMinutes, Step, StepDetails, UndoMinutes }
import ./access
import ./plan_list
import ./plan_refusals {
  check_can_grow, check_not_over, check_owner, check_undecided, position_of, waiting_position,
}
import ./plan_wording
import ./room { Reading }
import ./rules
import ./state { Changeover, State }

export mutation add(_: User, id: Text, details: StepDetails) -> After<Adding, ()> {
  After(Adding { id, details, reading: room.reading() })
}

data Adding { id: Text, details: StepDetails, reading: Reading }

Adding is backend.Change {
  fn save(self, user: User, edit db: State, edit tx: Tx) {
    var changeover = access.changeover(db, user, @id, :edit_plan)
    check_undecided(changeover.checklist)
    check_owner(changeover, @details)
    check_can_grow(changeover.checklist.steps)
    take_room(edit db, @reading, changeover, room.step_bytes(@details))
    plan_list.push_step(edit changeover.checklist, Step { id: tx.new_id(), details: @details })
    save_revised(edit db, edit tx, @id, changeover, plan_wording.added(@details))
  }
}

// A step that has started can still get a new owner or a better estimate, since the turning point
// is only as good as the undo minutes.
export mutation update(
  _: User,
  id: Text,
  step_id: Text,
  change: Edit<StepDetails>,
) -> After<Updating, StepDetails> {
  After(Updating { id, step_id, change, reading: room.reading() })
}

data Updating { id: Text, step_id: Text, change: Edit<StepDetails>, reading: Reading }

Updating is backend.Change {
  fn save(self, user: User, edit db: State, edit tx: Tx) -> StepDetails {
    var changeover = access.changeover(db, user, @id, :edit_plan)
    check_not_over(changeover.checklist)
    position = position_of(changeover.checklist, @step_id)
    was = copy changeover.checklist.steps[position].details
    details = @change.over(was)
    if needs_room(changeover.checklist, was, details) {
      take_room(edit db, @reading, changeover, room.step_bytes(details))
    }

    if details == was { return was }
    check_owner(changeover, details)
    plan_list.change_step(edit changeover.checklist, position, details)
    text = plan_wording.changed(db, changeover.checklist.steps, was, details)
    save_revised(edit db, edit tx, @id, changeover, text)
    details
  }
}

// Every save needs room, even one that changes nothing, since its reply is kept for a day. The one
// exception is new minutes alone once work has begun, which is part of what the room is kept for.
fn needs_room(checklist: Checklist, was: StepDetails, now: StepDetails) -> Bool {
  has_begun = not checklist.work.is_empty()
  is_correction = has_begun and plan_list.changes_only_minutes(was, now)
  not is_correction
}

export mutation remove(_: User, id: Text, seen: Seen<Step>) -> After<Removing, ()> {
  After(Removing { id, seen, reading: room.reading() })
}

data Removing { id: Text, seen: Seen<Step>, reading: Reading }

Removing is backend.Change {
  fn save(self, user: User, edit db: State, edit tx: Tx) {
    var changeover = access.changeover(db, user, @id, :edit_plan)
    position = waiting_position(changeover.checklist, @seen.value.id)
    @seen.check_unchanged(changeover.checklist.steps[position])
    take_room(edit db, @reading, changeover, 0)
    step = plan_list.remove_step(edit changeover.checklist, position)
    save_revised(edit db, edit tx, @id, changeover, plan_wording.removed(step.details))
  }
}

// Puts a step just before another, or last if `before` is none.
export mutation move(_: User, id: Text, step_id: Text, before: Text?) -> After<Moving, ()> {
  After(Moving { id, step_id, before, reading: room.reading() })
}

data Moving { id: Text, step_id: Text, before: Text?, reading: Reading }

Moving is backend.Change {
  fn save(self, user: User, edit db: State, edit tx: Tx) {
    var changeover = access.changeover(db, user, @id, :edit_plan)
    from = waiting_position(changeover.checklist, @step_id)
    gap = match @before {
      some(next_id) => position_of(changeover.checklist, next_id)
      none => changeover.checklist.steps.size
    }

    take_room(edit db, @reading, changeover, 0)
    to = if gap > from { gap - 1 } else { gap }
    if to == from { return }
    plan_list.move_step(edit changeover.checklist, from, to)
    text = plan_wording.moved(changeover.checklist.steps[to].details, to)
    save_revised(edit db, edit tx, @id, changeover, text)
  }
}

fn take_room(edit db: State, reading: Reading, changeover: Changeover, bytes: Size) {
  // The store's proofs go by this claim, and give up without it.
  claim if succeeds { db.meter.total > old db.meter.total + bytes }

  db.take_room(reading, bytes, plan_bytes: room.plan_bytes(changeover.checklist.steps) + bytes)
}

fn save_revised(edit db: State, edit tx: Tx, id: Str, take changeover: Changeover, text: Str) {
  line = changeover.revise(text)
  db.save(edit tx, id, changeover, :plan, line)
}

// ## Proofs

// Nothing calls this. However little room `reading` finds, the lead can put right the minutes that
// the turning point and the forecast rest on.
pub fn correction_is_accepted(
  user: User,
  edit db: State,
  edit tx: Tx,
  id: Text,
  step: Step,
  do_minutes: DoMinutes,
  undo_minutes: UndoMinutes,
  reading: Reading,
) {
  spec is_due = access.as_saved(old db, id) is some(was)
    and access.is_permitted(user, was, :decide)
    and was.checklist.phase() is :under_way | :retreating
    and was.checklist.steps.has(step)
    and rules.are_choices_above(was.checklist.steps)
    and (do_minutes != step.details.do_minutes or undo_minutes != step.details.undo_minutes)
  claim if is_due { succeeds }
  claim if is_due {
    access.as_saved(db, id) is some(now) and now.checklist.steps.any(it => {
      it.id == step.id
        and it.details.do_minutes == do_minutes
        and it.details.undo_minutes == undo_minutes
    })
  }

  change = Edit.of(step.details, StepDetails { ..step.details, do_minutes, undo_minutes })
  _ = Updating { id, step_id: step.id, change, reading }.save(user, edit db, edit tx)
}
