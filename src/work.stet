// Recording that work has started or finished. The time is always the server's.
import calls { Seen }
import server/backend { Tx, User }
import ../share/checklist { Work }
import ../share/steps { Step }
import ./access
import ./progress
import ./state { State }

// `seen` is the step as the person read it, so nobody starts on instructions that have changed.
export mutation start(user: User, edit db: State, edit tx: Tx, id: Text, seen: Seen<Step>) {
  var changeover = access.changeover(db, user, id, :see)
  (position, step) = access.step_to_record(user, changeover, seen.value.id)
  had_go_ahead = changeover.checklist.has_go_ahead
  progress.start_step(edit changeover.checklist, position, changeover.details, tx.now)

  // This comes last, since any other reason to refuse matters more to the person.
  seen.check_unchanged(step)
  var text = "Started “{step.details.title}”"
  if had_go_ahead and not changeover.checklist.has_go_ahead {
    text.add(", which leaves time for a full retreat. That ended the go-ahead")
  }

  db.save(edit tx, id, changeover, :work, text)
}

export mutation finish(user: User, edit db: State, edit tx: Tx, id: Text, step_id: Text) {
  var changeover = access.changeover(db, user, id, :see)
  (_, step) = access.step_to_record(user, changeover, step_id)
  progress.finish_step(edit changeover.checklist, step.id, tx.now)
  db.save(edit tx, id, changeover, :work, "Finished “{step.details.title}”")
}

// `seen` is the step's record as the person read it, so an old screen can't take back a later
// finish.
export mutation take_back_finish(
  user: User,
  edit db: State,
  edit tx: Tx,
  id: Text,
  seen: Seen<Work>,
) {
  var changeover = access.changeover(db, user, id, :see)
  (_, step) = access.step_to_record(user, changeover, seen.value.step_id)
  progress.take_back_finish(edit changeover.checklist, seen.value, tx.now)
  db.save(edit tx, id, changeover, :work, "Took back the finish of “{step.details.title}”")
}

export mutation start_undo(user: User, edit db: State, edit tx: Tx, id: Text, seen: Seen<Step>) {
  var changeover = access.changeover(db, user, id, :see)
  (_, step) = access.step_to_record(user, changeover, seen.value.id)
  progress.start_undo(edit changeover.checklist, step.id, tx.now)
  seen.check_unchanged(step)
  db.save(edit tx, id, changeover, :work, "Started undoing “{step.details.title}”")
}

export mutation finish_undo(user: User, edit db: State, edit tx: Tx, id: Text, step_id: Text) {
  var changeover = access.changeover(db, user, id, :see)
  (_, step) = access.step_to_record(user, changeover, step_id)
  progress.finish_undo(edit changeover.checklist, step.id, tx.now)
  db.save(edit tx, id, changeover, :work, "Finished undoing “{step.details.title}”")
}
