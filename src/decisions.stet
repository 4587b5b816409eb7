// What the lead decides.
import calls { Seen }
import server/backend { Tx, User }
import ../share/forecast
import ../share/steps { Step }
import ./access
import ./progress
import ./state { State }

// This takes no `Seen`, since a retreat mustn't be held up because the work has moved on meanwhile.
export mutation call_retreat(user: User, edit db: State, edit tx: Tx, id: Text) {
  var changeover = access.changeover(db, user, id, :decide)
  progress.call_retreat(edit changeover.checklist, tx.now)
  text = match changeover.checklist.work.size {
    0 => "Called the changeover off"
    count => "Called a retreat, with {count.with_noun("step", "steps")} to undo"
  }

  db.save(edit tx, id, changeover, :decision, text)
}

export mutation declare_complete(user: User, edit db: State, edit tx: Tx, id: Text) {
  var changeover = access.changeover(db, user, id, :decide)
  progress.declare_complete(edit changeover.checklist, tx.now)
  db.save(edit tx, id, changeover, :decision, "Declared the changeover complete")
}

// What the lead is asked. `revision` stands for the whole plan, which may be too large to send
// back.
pub data Question { step: Step, revision: Int }

// This lets the step that's being held start, and every other that's left.
export mutation give_go_ahead(
  user: User,
  edit db: State,
  edit tx: Tx,
  id: Text,
  seen: Seen<Question>,
) {
  var changeover = access.changeover(db, user, id, :decide)
  progress.check_going_forward(changeover.checklist, "No forward step can start.")
  held = forecast.held_step(changeover.checklist, changeover.details, tx.now)
    else fail calls.invalid(not_held)
  if held.slot.step.id != seen.value.step.id { fail calls.invalid(not_held) }
  seen.check_unchanged(Question { step: held.slot.step, revision: changeover.revision })

  changeover.checklist.has_go_ahead = true
  text = "Gave the go-ahead to pass the turning point, from “{held.slot.step.details.title}” on"
  db.save(edit tx, id, changeover, :decision, text)
}

const not_held = "That step isn't waiting for a go-ahead."

export mutation withdraw_go_ahead(user: User, edit db: State, edit tx: Tx, id: Text) {
  var changeover = access.changeover(db, user, id, :decide)
  progress.check_going_forward(changeover.checklist, "No forward step can start.")
  if not changeover.checklist.has_go_ahead { return }
  changeover.checklist.has_go_ahead = false
  db.save(edit tx, id, changeover, :decision, "Withdrew the go-ahead")
}

// ## Proofs
// Nothing calls these. Their claims aren't on the exports themselves, since the store's proofs need
// to see those bodies.

pub fn retreat_is_accepted(user: User, edit db: State, edit tx: Tx, id: Text) {
  // Until they've decided, the lead is never refused a retreat.
  claim succeeds
    == (access.as_saved(old db, id) is some(was)
      and access.is_permitted(user, was, :decide)
      and was.checklist.outcome is :undecided)
  claim if succeeds {
    access.as_saved(db, id)?.checklist.outcome is some(:retreat(_))
  }

  call_retreat(user, edit db, edit tx, id)
}

pub fn go_ahead_is_accepted(
  user: User,
  edit db: State,
  edit tx: Tx,
  id: Text,
  seen: Seen<Question>,
) {
  claim succeeds
    == (access.as_saved(old db, id) is some(was)
      and access.is_permitted(user, was, :decide)
      and progress.held(was.checklist, was.details, old tx.now) == seen.value.step
      and was.revision == seen.value.revision)
  claim if succeeds { access.as_saved(db, id)?.checklist.has_go_ahead == true }

  give_go_ahead(user, edit db, edit tx, id, seen)
}
