// Proves that the queries about one changeover give nothing away about the details, team or steps
// of any that the user may not see. Nothing calls this code. main.stet imports it, so that
// `stet prove` proves it.
import calls { CallError }
import error
import server/backend { User }
import server/private_rows { Private }
import ./access
import ./board { Board }
import ./log { Line, Page }
import ./state { Changeover, State }

// Add a case for each new query that takes a changeover's id.
pub type Query = board | lead_id | log_page(Text?) | latest_note

type Reply =
  | board(Board)
  | lead_id(Text)
  | log_page(Page)
  | latest_note(Line?)
  | refused(CallError)
  | failed(error.Error)

fn reply_to(query: Query, user: User, db: State, id: Text) -> Reply {
  {
    match query {
      :board => Reply.board(board.get(user, db, id))
      :lead_id => Reply.lead_id(access.lead_id(db, user, id))  // for `board.lead_is_shut_out`
      :log_page(before) => Reply.log_page(log.page(user, db, id, before))
      :latest_note => Reply.latest_note(log.latest_note(user, db, id))
    }
  } catch refusal {
    match refusal {
      CallError(e) => Reply.refused(e)
      error.Error(e) => Reply.failed(e)
    }
  }
}

// A stranger who asks about a changeover gets what they'd get from a server with nothing on it.
pub fn hidden_is_like_missing(query: Query, user: User, db: State, id: Text) -> ProofOnly<Bool>
    fails nothing {
  claim result

  if is_visible(user, db.changeovers.get(id)) { return proof_only(true) }
  (full, empty) = (reply_to(query, user, db, id), reply_to(query, user, State {}, id))
  proof_only(identical(full, empty))
}

// Nor does setting up or changing another team's changeover alter what they see of their own.
pub fn hidden_change_alters_no_reply(
  query: Query,
  user: User,
  edit db: State,
  asked_id: Text,
  hidden_id: Text,
  other: Private<Changeover>,
) -> ProofOnly<Bool> fails nothing {
  claim result

  if is_visible(user, db.changeovers.get(hidden_id)) or is_visible(user, other) {
    return proof_only(true)
  }

  before = reply_to(query, user, db, asked_id)
  db.changeovers.put(hidden_id, other)
  after = reply_to(query, user, db, asked_id)
  proof_only(identical(before, after))
}

// `access.open` has its own claim, that it opens a changeover only for its team and the admins.
fn is_visible(user: User, row: Private<Changeover>?) -> Bool {
  row is some(stored) and access.open(user, stored) is not none
}
