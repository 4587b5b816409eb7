// What the lead decides.
import server/backend { Tx, User }
import ./access
import ./progress
import ./state { State }

// This takes no `Seen`, since a retreat mustn't be held up because the work has moved on meanwhile.
export mutation call_retreat(user: User, edit db: State, edit tx: Tx, id: Text) {
  var changeover = access.changeover(db, user, id, :decide)
  progress.call_retreat(edit changeover.checklist, tx.now)
  text = match changeover.checklist.work.size {
    0 => "Called the changeover off"
    count => "Called a retreat, with {count.with_noun("step", "steps")} to undo"
  }

  db.save(edit tx, id, changeover, :decision, text)
}

export mutation declare_complete(user: User, edit db: State, edit tx: Tx, id: Text) {
  var changeover = access.changeover(db, user, id, :decide)
  progress.declare_complete(edit changeover.checklist, tx.now)
  db.save(edit tx, id, changeover, :decision, "Declared the changeover complete")
}
