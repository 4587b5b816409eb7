// Setting up a changeover, and listing them.
import calls
import server/backend { Tx, User }
import ../share/details { Details, Side }
import ./access
import ./account
import ./state { Changeover, State }

pub data Summary { key id: Text, details: Details, lead: Text }
pub data Listing { changeovers: List<Summary>, may_set_up: Bool }

// Lists the changeovers that the user may see, newest first.
export query list(user: User, db: State) -> Listing {
  var changeovers = List<Summary>()
  for row in db.changeovers.all().reversed() {
    saved = access.open(user, row.value()) else continue
    lead = account.name_of(db, saved.lead_id)
    changeovers.push(Summary { id: row.key(), details: saved.details, lead })
  }

  Listing { changeovers, may_set_up: access.has_lead_role(user) }
}

export mutation create(user: User, edit db: State, edit tx: Tx, details: Details) -> Text {
  access.check_may_set_up(user)
  if details.reopens_at <= tx.now {
    fail calls.invalid("That time has already passed.", field: "reopens_at")
  }

  var team = Map<Text, Side>()
  team[user.id] = :first
  db.add(edit tx, Changeover { details, lead_id: user.id, team }, "Set up the changeover")
}
