// What the server saves, and the rules that it follows. Rows are held in memory, and each change is
// synced to a log on disk before the reply is sent.
import server/members
import server/private_rows { Private }
import server/saved_state
import server/store
import ../share/details { Details, Side }
import ./roles { Role }
import ./rules

// A form shows the message that follows each `where`.
pub type UserName = Text
  where not it.is_blank() and it.char_count() <= 100, "Enter a name of up to 100 characters."

// `team` has each person's department, by user id.
pub data Changeover { details: Details, lead_id: Text, team: Map<Text, Side> }

// A private row's owner is the id of its changeover.
pub type State {
  // By user id. Show these to others, and not email addresses.
  pub names: store.Table<Text, UserName> = store.Table(),
  pub changeovers: store.Table<Text, Private<Changeover>> = store.Table(),  // by id
}

pub State is store.Tables

pub fn State.add(edit self, id: Str, take changeover: Changeover) {
  @changeovers.insert(id, Private(id, changeover))
}

pub fn State.save(edit self, id: Str, take changeover: Changeover) {
  @changeovers.put(id, Private(id, changeover))
}

pub const database = saved_state.Database<State>.new()

// Users sign in with an email address that they've shown is theirs. Their session is in a cookie.
pub const store_options: saved_state.Options = saved_state.Options {
  members: members.Options {
    token_transport: :cookie,
    names: :confirmed_emails,
    // So that an admin who leaves can be removed by another. Any admin can then demote or disable
    // the rest, so say that in your README.
    top_role: Role.admin.rank(),
  },
}

pub State is saved_state.Stored {
  keeps_members = true
  keeps_jobs = true
  staff_role = Role.lead.rank()  // The lowest rank for an export that takes `Staff`.

  // This runs after every change, whichever mutation, job or sign-up made it. If a rule is broken,
  // nothing is saved. Each `proved require` has `stet prove` show that no mutation can break one.
  fn rules(before: State, after: State, edit tx: saved_state.Tx) {
    // A new table won't compile until it's listed here. Give it a rule, or write `name: _`.
    State { names, changeovers: _ } = after

    only_own_name = names.all_changes(before.names, (member_id, _, _) => member_id == tx.user_id)
    tx.guard_rule(
      "only a lead can set someone else's name",
      only_own_name or tx.role >= Role.lead.rank(),
    )

    set_up = rules.set_up_by_its_lead(before, after, tx)
    kept_set_up = tx.keeps_rule("only a lead can set up a changeover", set_up)
    proved require kept_set_up

    team = rules.team_changed_by_lead(before, after, tx)
    kept_team = tx.keeps_rule("only the lead or an admin can change the team", team)
    proved require kept_team
  }
}
