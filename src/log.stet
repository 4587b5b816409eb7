// A changeover's log, which has a line for every change and for each note that the team posts.
import fields
import server/backend { Tx, User }
import ./access
import ./account { name_of }
import ./state { State }

pub type Kind = state.Kind

pub type Note = Text
  where not it.is_blank() and it.char_count() <= 500, "Write a note of up to 500 characters."

pub data Line { key id: Text, at: Moment, author: Text, kind: Kind, text: Text }

pub Line is fields.Fields

// Gives the newest line first.
export query lines(user: User, db: State, id: Text) -> List<Line> {
  access.log(db, user, id).map(((line_id, entry)) => Line {
    id: line_id,
    at: entry.at,
    author: name_of(db.names, entry.author_id),
    kind: entry.kind,
    text: entry.text,
  })
}

export query latest_note(user: User, db: State, id: Text) -> Line? {
  lines(user, db, id).first_where(line => line.kind is :note)
}

export mutation post(user: User, edit db: State, edit tx: Tx, id: Text, note: Note) {
  _ = access.changeover(db, user, id, :post_note)
  db.add_to_log(edit tx, id, :note, note.trim())
}
