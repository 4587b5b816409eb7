// All that a changeover's screen shows. The page works out the times from this and the clock.
import server/backend { Request, User }
import ../share/checklist { Checklist }
import ../share/details { Details, Side }
import ./access { Action }
import ./account { name_of }
import ./state { database, State }

pub data Teammate { key id: Text, name: Text, side: Side }

pub data Board {
  id: Text,
  details: Details,
  checklist: Checklist,
  revision: Int,
  my_id: Text,
  lead_id: Text,
  team: List<Teammate>,
  allowed: List<Action>,
  may_copy: Bool,
  recordable_ids: List<Text>,  // These are the steps that this user may start, finish and undo.
}

export query get(user: User, db: State, id: Text) -> Board {
  saved = access.changeover(db, user, id, :see)
  team = saved.team.map((person_id, side) => Teammate {
    id: person_id,
    name: name_of(db.names, person_id),
    side,
  })

  recordable = saved.checklist.steps.filter(step => access.may_record(user, saved, step))
  Board {
    id,
    details: saved.details,
    checklist: saved.checklist,
    revision: saved.revision,
    my_id: user.id,
    lead_id: saved.lead_id,
    team: team.sorted_by(teammate => teammate.name.lower_ascii()),
    allowed: access.allowed(user, saved),
    may_copy: access.has_lead_role(user),
    recordable_ids: recordable.map(step => step.id),
  }
}

// This isn't part of `get`, since a query that takes `db` can't see the accounts. An open page runs
// it every 2 seconds.
export query lead_is_shut_out(user: User, request: Request, id: Text) -> Bool {
  lead_id = database.read(request, db => access.lead_id(db, user, id))
  not access.can_lead(database.members(), lead_id)
}
