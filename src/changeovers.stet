// Setting up a changeover, changing its name and times, and listing them.
import calls { Edit }
import server/backend { After, Tx, User }
import ../share/checklist { Checklist, Phase }
import ../share/details { Details, Side }
import ../share/durations { in_words }
import ./access
import ./account
import ./room { Reading }
import ./state { Changeover, State }

// `finished` and `total` count undo jobs after a retreat, and otherwise steps.
pub data Summary {
  key id: Text,
  details: Details,
  lead_id: Text,
  lead: Text,
  phase: Phase,
  turning_point: Moment,
  finished: Int,
  total: Int,
}

pub data Listing { changeovers: List<Summary>, may_set_up: Bool }

// Lists the changeovers that the user may see, newest first, but with those that are over last.
export query list(user: User, db: State) -> Listing {
  claim succeeds and every summary in result.changeovers {
    db.changeovers.row(summary.id) is some(stored)
      and access.open(user, stored) is some(saved)
      and summary.turning_point == saved.checklist.turning_point(saved.details.reopens_at)
  }

  var changeovers = List<Summary>()
  for row in db.changeovers.all().reversed() {
    saved = access.open(user, row.value()) else continue
    changeovers.push(summarize(db, row.key(), saved))
  }

  changeovers.sort_by(summary => summary.phase.is_over())
  Listing { changeovers, may_set_up: access.has_lead_role(user) }
}

fn summarize(db: State, id: Str, saved: Changeover) -> Summary {
  checklist = saved.checklist
  is_retreat = checklist.outcome is :retreat(_)
  Summary {
    id,
    details: saved.details,
    lead_id: saved.lead_id,
    lead: account.name_of(db.names, saved.lead_id),
    phase: checklist.phase(),
    turning_point: checklist.turning_point(saved.details.reopens_at),
    finished: checklist.finished_count(if is_retreat { :back } else { :forward }),
    total: if is_retreat { checklist.work.size } else { checklist.steps.size },
  }
}

export mutation create(_: User, details: Details) -> After<SettingUp, Text> {
  After(SettingUp { details, reading: room.reading() })
}

data SettingUp { details: Details, reading: Reading }

SettingUp is backend.Change {
  fn save(self, user: User, edit db: State, edit tx: Tx) -> Text {
    access.check_may_set_up(user)
    check_ahead(@details, tx.now)
    var team = Map<Text, Side>()
    team[user.id] = :first
    changeover = Changeover { details: @details, lead_id: user.id, team }
    db.add(edit tx, @reading, changeover, "Set up the changeover")
  }
}

// Sets up another attempt with the same team and steps, as after a rehearsal or a retreat.
export mutation create_from(_: User, id: Text, details: Details) -> After<Copying, Text> {
  After(Copying { id, details, reading: room.reading() })
}

data Copying { id: Text, details: Details, reading: Reading }

Copying is backend.Change {
  fn save(self, user: User, edit db: State, edit tx: Tx) -> Text {
    access.check_may_set_up(user)
    original = access.changeover(db, user, @id, :see)
    check_ahead(@details, tx.now)
    var team = copy original.team
    if not team.has(user.id) { team[user.id] = :first }
    checklist = Checklist { steps: original.checklist.steps }
    changeover = Changeover { details: @details, lead_id: user.id, team, checklist }
    text = "Set up the changeover, as a copy of “{original.details.name}”"
    db.add(edit tx, @reading, changeover, text)
  }
}

export mutation update(
  user: User,
  edit db: State,
  edit tx: Tx,
  id: Text,
  change: Edit<Details>,
) -> Details {
  var changeover = access.changeover(db, user, id, :decide)
  if changeover.checklist.phase().is_over() {
    fail calls.invalid("This changeover is over, so it can't be changed.")
  }

  was = copy changeover.details
  details = change.over(was)
  if details == was { return was }
  if details.starts_at != was.starts_at and not changeover.checklist.work.is_empty() {
    fail calls.invalid("Work has begun, so the start can't be moved.", field: "starts_at")
  }

  if details.reopens_at != was.reopens_at { check_ahead(details, tx.now) }
  var text = "Changed the details: {differences(was, details)}"
  if details.starts_at != was.starts_at or details.reopens_at != was.reopens_at {
    text = changeover.revise(text)
  }

  changeover.details = details
  db.save(edit tx, id, changeover, :plan, text)
  details
}

fn check_ahead(details: Details, now: Moment) {
  if details.reopens_at <= now {
    fail calls.invalid("That time has already passed.", field: "reopens_at")
  }
}

// These say how far a time has moved, since the log's readers may be in different zones.
fn differences(was: Details, now: Details) -> Text {
  var parts = List<Text>()
  if now.name != was.name { parts.push("renamed to “{now.name}”") }
  for side in Side.all {
    if now.department(side) != was.department(side) {
      parts.push("{was.department(side)} is now {now.department(side)}")
    }
  }

  if now.starts_at != was.starts_at { parts.push("start {shift(was.starts_at, now.starts_at)}") }
  if now.reopens_at != was.reopens_at {
    parts.push("reopening {shift(was.reopens_at, now.reopens_at)}")
  }

  parts.join(", ")
}

fn shift(from: Moment, to: Moment) -> Text {
  "{in_words(to - from)} {if to > from { "later" } else { "earlier" }}"
}
