// Who is on a changeover's team, and which of them leads it.
import calls
import server/backend { Tx, User }
import ../share/details { Side }
import ./access
import ./account { name_of }
import ./state { State }

// Adds someone, or moves them to the other department.
export mutation place(
  user: User,
  edit db: State,
  edit tx: Tx,
  id: Text,
  person_id: Text,
  side: Side,
) {
  var changeover = access.changeover(db, user, id, :manage_team)
  if tx.members.get(person_id) is none {
    fail calls.invalid("That person no longer has an account.")
  }

  if changeover.team.get(person_id) == side { return }
  changeover.team[person_id] = side
  text = "Put {name_of(db.names, person_id)} on the team, for {changeover.details.department(side)}"
  db.save(edit tx, id, changeover, :team, text)
}

export mutation remove(user: User, edit db: State, edit tx: Tx, id: Text, person_id: Text) {
  var changeover = access.changeover(db, user, id, :manage_team)
  name = name_of(db.names, person_id)
  if person_id == changeover.lead_id {
    fail calls.invalid("{name} is the lead. Hand that to someone else first.")
  }

  if changeover.checklist.steps.first_where(it => it.details.owner_id == person_id) is some(step) {
    fail calls.invalid("{name} owns “{step.details.title}”, and a step's owner stays on the team.")
  }

  _ = changeover.team.swap_remove(person_id) else return
  db.save(edit tx, id, changeover, :team, "Took {name} off the team")
}

// For a change of shift, or for an admin to replace a lead who can't be reached.
export mutation hand_over(user: User, edit db: State, edit tx: Tx, id: Text, person_id: Text) {
  var changeover = access.changeover(db, user, id, :manage_team)
  if person_id == changeover.lead_id { return }
  if not changeover.team.has(person_id) { fail calls.invalid("That person isn't on the team.") }

  name = name_of(db.names, person_id)
  if not access.can_lead(tx.members, person_id) {
    fail calls.invalid(
      "{name} needs a working account with the lead role, which an admin can give."
    )
  }

  changeover.lead_id = person_id
  text = changeover.revise("Handed the lead to {name}")
  db.save(edit tx, id, changeover, :team, text)
}
