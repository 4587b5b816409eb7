// Who may see and do what. Queries and mutations get their rows from these functions, and don't
// test the user themselves. The claims and rules.stet do have tests of their own, to check these.
import calls
import server/backend { Staff, User }
import server/members { Members }
import server/private_rows { Private }
import server/store
import ../share/steps { Step }
import ./plan_refusals
import ./roles { Role }
import ./state { Changeover, Entry, Kind, State }

pub type Action = see | post_note | edit_plan | manage_team | decide

// What someone who can see a changeover is to it. Only an admin can be an onlooker.
type Seat = lead | teammate | onlooker

fn seat_of(user: User, changeover: Changeover) -> Seat {
  if user.id == changeover.lead_id and has_lead_role(user) { return :lead }
  if changeover.team.has(user.id) { :teammate } else { :onlooker }
}

// The first row that matches wins.
table refusals(action: Action, seat: Seat, is_admin: Bool, has_begun: Bool) -> Str? {
  :see         | _         | _    | _    => none
  _            | :lead     | _    | _    => none
  :manage_team | _         | true | _    => none
  :manage_team | _         | _    | _    => "Only the lead or an admin can change the team."
  :decide      | _         | _    | _    => "Only this changeover's lead can do that."
  _            | :onlooker | _    | _    => "Only the team can do that."
  :edit_plan   | _         | _    | true => "Work has begun, so only the lead can change the plan."
  :edit_plan   | _         | _    | _    => none
  :post_note   | _         | _    | _    => none
}

fn refusal(user: User, changeover: Changeover, action: Action) -> Str? {
  has_begun = not changeover.checklist.work.is_empty()
  refusals(action, seat_of(user, changeover), is_admin(user), has_begun)
}

// The page is sent this, so that it offers only what the server would allow.
pub fn allowed(user: User, changeover: Changeover) -> List<Action> {
  Action.all.filter(action => refusal(user, changeover, action) is none)
}

fn has_role(rank: Int, least: Role) -> Bool { rank >= least.rank() }

pub fn is_admin(user: User) -> Bool { has_role(user.role, :admin) }
pub fn has_lead_role(user: User) -> Bool { has_role(user.role, :lead) }

// Leads only invite engineers. All else that's done to someone's account is for admins.
pub fn manages_accounts(staff: Staff) -> Bool { has_role(staff.role, :admin) }

pub fn check_manages_accounts(staff: Staff) {
  if not manages_accounts(staff) { fail calls.forbidden("You aren't allowed to do that.") }
}

// The page is sent this. It's server/members that refuses an admin's change to their own account.
pub fn may_change_account(staff: Staff, member_id: Str) -> Bool {
  manages_accounts(staff) and member_id != staff.id
}

pub fn can_lead(accounts: Members, person_id: Str) -> Bool {
  member = accounts.get(person_id) else return false
  has_role(member.role, :lead) and not member.disabled and not member.invited
}

pub fn check_may_set_up(user: User) {
  if not has_lead_role(user) {
    fail calls.forbidden("Only someone with the lead role can set up a changeover.")
  }
}

// Returns the changeover if `user` may do `action` to it. A stranger can't tell that it exists.
pub fn changeover(db: State, user: User, id: Str, action: Action) -> Changeover {
  stored = db.changeovers.get(id) else fail calls.not_found(not_found)
  found = open(user, stored) else fail calls.not_found(not_found)
  if refusal(user, found, action) is some(reason) { fail calls.forbidden(reason) }
  found
}

// Like `changeover`, but doesn't copy the plan.
pub fn lead_id(db: State, user: User, id: Str) -> Text {
  some(some(found)) = db.changeovers.read(
    id,
    stored => open(user, stored).map(it => Text(it.lead_id)),
  ) else fail calls.not_found(not_found)
  found
}

const not_found = "That changeover doesn't exist, or you aren't on its team."

// This isn't a claim on `changeover` itself, since the store's proofs need to see that one's body.
pub proof fn lets_in_just_those_permitted(db: State, user: User, id: Str, action: Action) {
  claim (changeover(db, user, id, action) succeeds)
    == (as_saved(db, id) is some(saved) and is_permitted(user, saved, action))
}

pub spec fn as_saved(db: State, id: Str) -> Changeover? {
  stored = try db.changeovers.row(id)
  stored.read(private_rows.read_as(stored.owner))
}

// This is written from NOTES.md, apart from the table that it checks.
pub spec fn is_permitted(user: User, saved: Changeover, action: Action) -> Bool {
  is_on_team = saved.team.has(user.id)
  is_lead = user.id == saved.lead_id and user.role >= Role.lead.rank()
  match action {
    :see => is_on_team or user.role >= Role.admin.rank()
    :post_note => is_on_team
    :edit_plan => is_lead or (is_on_team and saved.checklist.work.is_empty())
    :manage_team => is_lead or user.role >= Role.admin.rank()
    :decide => is_lead
  }
}

pub fn may_record(user: User, changeover: Changeover, step: Step) -> Bool {
  step.details.owner_id == user.id or seat_of(user, changeover) is :lead
}

// Returns a step and its position, if `user` may record work on it.
pub fn step_to_record(user: User, changeover: Changeover, step_id: Str) -> (Size, Step) {
  position = plan_refusals.position_of(changeover.checklist, step_id)
  step = changeover.checklist.steps[position]
  if not may_record(user, changeover, step) {
    fail calls.forbidden("Only this step's owner or the lead can record it.")
  }

  (position, step)
}

// This is the only way for a query or a mutation to look inside a saved changeover.
pub fn open(user: User, stored: Private<Changeover>) -> read Changeover? {
  from stored

  claim if result is some(found) { found.team.has(user.id) or user.role >= Role.admin.rank() }

  saved = try stored.read(private_rows.read_as(stored.owner))
  if saved.team.has(user.id) or is_admin(user) { saved } else { none }
}

// The newest `count` entries of a log, leaving out any other `kind`, and any from `before` on.
pub data LogPart { count: Int, before: Text? = none, kind: Kind? = none } where 0 < count <= 2_000

// Returns part of a changeover's log with each entry's id, newest first.
pub fn log(db: State, user: User, id: Str, part: LogPart) -> List<(Text, Entry)> {
  claim if succeeds {
    db.changeovers.row(id) is some(stored) and open(user, stored) is not none
  }

  // A log grows without end, and this is the only way for a query to read one.
  claim if succeeds { result.size <= 2_000 }

  _ = changeover(db, user, id, :see)
  entries_of(db.log, id, part)
}

// This takes just the one table, so that the proofs in privacy.stet needn't follow its walk.
fn entries_of(
  all_logs: store.Table<(Text, Text), Private<Entry>>,
  id: Str,
  part: LogPart,
) -> List<(Text, Entry)> {
  claim result.size <= part.count

  reader = private_rows.read_as(id)
  var entries = List<(Text, Entry)>()
  for row in all_logs.all().under(id).before(part.before.map(it => (Text(id), it))).reversed() {
    invariant entries.size < part.count

    stored = row.value()
    entry = stored.read(reader) else panic("an entry belongs to its changeover")
    if part.kind is none or part.kind == entry.kind { entries.push((row.key().1, entry)) }
    if entries.size == part.count { break }
  }

  entries
}
