// What the server saves, and the rules that it follows. Rows are held in memory, and each change is
// synced to a log on disk before the reply is sent.
import server/members
import server/private_rows { Private }
import server/saved_state { Tx }
import server/store
import ../share/checklist { Checklist }
import ../share/details { Details, Side }
import ./old_rows { ChangeoverV1 }
import ./progress
import ./roles { Role }
import ./room { Meter, Reading }
import ./rules

// A form shows the message that follows each `where`.
pub type UserName = Text
  where not it.is_blank() and it.char_count() <= 100, "Enter a name of up to 100 characters."

// `team` has each person's department, by user id.
pub data Changeover {
  details: Details,
  lead_id: Text,
  team: Map<Text, Side>,
  checklist: Checklist = Checklist {},
  revision: Int = 0,  // It counts the changes to the steps, the times and the lead.
} where team.has(lead_id) and checklist.steps.all(step => team.has(step.details.owner_id))

pub Changeover is store.Row {
  version = 2
  fn upgrade(take old: ChangeoverV1) -> Changeover {
    Changeover {
      details: old.details,
      lead_id: old.lead_id,
      team: old.team,
      checklist: old_rows.upgraded(old.checklist),
      revision: old.revision,
    }
  }
}

// Call this for any change to the steps, the times or the lead, since a go-ahead is for those as
// they stood. It returns the log's line for the change, which begins with `text`.
pub fn Changeover.revise(edit self, text: Str) -> Text {
  @revision += 1
  if progress.end_go_ahead(edit @checklist) { "{text}. That ended the go-ahead" } else { text }
}

// What a line of the log is about.
pub type Kind = plan | team | work | decision | note

pub data Entry { at: Moment, author_id: Text, kind: Kind, text: Text }

// A private row's owner is the id of its changeover.
pub type State {
  // By user id. Show these to others, and not email addresses.
  pub names: store.Table<Text, UserName> = store.Table(),
  // By id, and also by size, since the largest plan decides how much room is kept.
  pub changeovers: store.Table<Text, Private<Changeover>, store.InMemory, ChangeoverIndexes> =
    store.Table(),
  // By the changeover's id and then the entry's, which sorts after earlier ones.
  pub log: store.Table<(Text, Text), Private<Entry>> = store.Table(),
  pub meter: Meter = Meter(),
}

pub State is store.Tables

pub data ChangeoverIndexes { plan_bytes: store.Index<Size> }

pub ChangeoverIndexes is store.Indexes<Text, Private<Changeover>> {
  fn add_keys(edit self, _id: Text, stored: Private<Changeover>) {
    bytes = room.plan_bytes(stored.read_for_index(@plan_bytes).checklist.steps)
    @plan_bytes.add(bytes)
  }
}

// Fails if the site is too full for `bytes` more. `plan_bytes` is the size of any plan that they'd
// make.
pub fn State.take_room(edit self, reading: Reading, bytes: Size, plan_bytes: Size = 0) {
  largest = @changeovers.all_by(it => it.plan_bytes).reversed().limit(1).map(row => row.walk_key())
  @meter.let_in(reading, bytes, max(plan_bytes, largest.first() else 0))
}

// Returns the new changeover's id.
pub fn State.add(
  edit self,
  edit tx: Tx,
  reading: Reading,
  take changeover: Changeover,
  text: Str,
) -> Text {
  bytes = room.plan_bytes(changeover.checklist.steps)
  @take_room(reading, bytes, plan_bytes: bytes)
  id = tx.new_id()
  @changeovers.insert(id, Private(id, changeover))
  @add_to_log(edit tx, id, :plan, text)
  id
}

// Saves a change, along with the line of the log that describes it.
pub fn State.save(
  edit self,
  edit tx: Tx,
  id: Str,
  take changeover: Changeover,
  kind: Kind,
  text: Str,
) {
  @changeovers.put(id, Private(id, changeover))
  @add_to_log(edit tx, id, kind, text)
}

pub fn State.add_to_log(edit self, edit tx: Tx, id: Str, kind: Kind, text: Str) {
  entry = Entry { at: tx.now, author_id: tx.user_id, kind, text }
  @log.insert((id, tx.new_id()), Private(id, entry))
}

pub const database = saved_state.Database<State>.new()

// Users sign in with an email address that they've shown is theirs. Their session is in a cookie.
pub const store_options: saved_state.Options = saved_state.Options {
  members: members.Options {
    token_transport: :cookie,
    names: :confirmed_emails,
    // So that an admin who leaves can be removed by another. Any admin can then demote or disable
    // the rest.
    top_role: Role.admin.rank(),
  },
}

pub State is saved_state.Stored {
  keeps_members = true
  keeps_jobs = true
  staff_role = Role.lead.rank()  // The lowest rank for an export that takes `Staff`.

  // This runs after every change, whichever mutation, job or sign-up made it. If a rule is broken,
  // nothing is saved. Each `proved require` has `stet prove` show that no mutation can break one.
  fn rules(before: State, after: State, edit tx: Tx) {
    // A new table won't compile until it's listed here. Give it a rule, or write `name: _`.
    State { names, changeovers, log, meter: _ } = after

    named_fairly = names.all_changes(before.names, (member_id, was, _) => {
      least = if was is none { Role.lead } else { Role.admin }
      member_id == tx.user_id or tx.role >= least.rank()
    })

    kept_names = tx.keeps_rule(
      "a lead can name someone new, and only an admin can change another's name",
      named_fairly,
    )
    proved require kept_names

    set_up = rules.set_up_by_its_lead(before, after, tx)
    kept_set_up = tx.keeps_rule("a changeover is set up by its lead, with nothing started", set_up)
    proved require kept_set_up

    team = rules.team_changed_by_lead(before, after, tx)
    kept_team = tx.keeps_rule("only the lead or an admin can change the team", team)
    proved require kept_team

    lead = rules.decided_by_lead(before, after, tx)
    kept_lead = tx.keeps_rule("only the lead decides", lead)
    proved require kept_lead

    plan = rules.plan_written_by_team(before, after, tx)
    kept_plan = tx.keeps_rule("the team writes the plan, and the lead once work has begun", plan)
    proved require kept_plan

    owners = rules.recorded_by_owner(before, after, tx)
    kept_owners = tx.keeps_rule("only its owner or the lead records a step", owners)
    proved require kept_owners

    retreat = rules.decision_is_final(before, after)
    kept_retreat = tx.keeps_rule("a decision is final, and nothing goes forward after it", retreat)
    proved require kept_retreat

    times = rules.times_moved_fairly(before, after, tx)
    kept_times = tx.keeps_rule(
      "work fixes the start, and a new reopening is ahead and ends the go-ahead",
      times,
    )
    proved require kept_times

    start = rules.nothing_starts_early(before, after, tx)
    kept_start = tx.keeps_rule("no step starts before the start time", start)
    proved require kept_start

    decision = rules.decision_is_true(before, after, tx)
    kept_decision =
      tx.keeps_rule("a decision is dated now, and complete means all finished", decision)
    proved require kept_decision

    list = rules.list_fixed_by_decision(before, after)
    kept_list = tx.keeps_rule("the list of steps is fixed by a decision", list)
    proved require kept_list

    orders = rules.orders_to_stop_stay(before, after)
    kept_orders =
      tx.keeps_rule("the order to stop stays with a step's owner at the retreat", orders)
    proved require kept_orders

    closed = rules.closed_once_over(before, after)
    kept_closed = tx.keeps_rule("once a changeover is over, only its team can change", closed)
    proved require kept_closed

    undoing = rules.undone_only_in_retreat(before, after)
    kept_undoing = tx.keeps_rule("undo jobs are only done in a retreat", undoing)
    proved require kept_undoing

    crossing = rules.crossed_only_with_go_ahead(before, after)
    kept_crossing = tx.keeps_rule(
      "a step that would cross needs the go-ahead, and one that fits ends it",
      crossing,
    )
    proved require kept_crossing

    terms = rules.go_ahead_keeps_its_terms(before, after)
    kept_terms = tx.keeps_rule("a go-ahead is for one plan, its times and its lead", terms)
    proved require kept_terms

    revised = rules.new_terms_get_a_revision(before, after)
    kept_revised = tx.keeps_rule("a new plan, time or lead gets a new revision", revised)
    proved require kept_revised

    history = rules.started_steps_stay(before, after)
    kept_history = tx.keeps_rule("a started step keeps its place, its name and its choice", history)
    proved require kept_history

    choices = rules.chosen_steps_stay_above(before, after)
    kept_choices = tx.keeps_rule("a chosen step is above the one that chose it", choices)
    proved require kept_choices

    ready = rules.started_only_when_ready(before, after)
    kept_ready = tx.keeps_rule("no step starts before all that it waits for has finished", ready)
    proved require kept_ready

    in_turn = rules.recorded_in_turn(before, after, tx)
    kept_in_turn =
      tx.keeps_rule("work is recorded in turn, and only a fresh finish is taken back", in_turn)
    proved require kept_in_turn

    growth = rules.growth_takes_its_room(before, after)
    kept_growth = tx.keeps_rule("changeovers, plans and notes only grow if there's room", growth)
    proved require kept_growth

    logged = changeovers.all_changes(before.changeovers, (id, _, row) => {
      row is not none and log.count_under(id) > before.log.count_under(id)
    })

    kept_logged = tx.keeps_rule("a changeover is never deleted, and every change is logged", logged)
    proved require kept_logged

    kept_log = tx.keeps_rule("the log is never altered", log.all_old_rows(before.log, _ => false))
    proved require kept_log

    author = rules.logged_by_its_author(before, after, tx)
    kept_author = tx.keeps_rule("the team writes the log, under their own names", author)
    proved require kept_author
  }
}
