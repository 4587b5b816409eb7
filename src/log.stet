// A changeover's log, which has a line for every change and for each note that the team posts.
import fields
import server/backend { After, Tx, User }
import ./access { LogPart }
import ./account { name_of }
import ./room { Reading }
import ./state { State }

pub type Kind = state.Kind

pub type Note = Text
  where not it.is_blank() and it.char_count() <= 500, "Write a note of up to 500 characters."

pub data Line { key id: Text, at: Moment, author: Text, kind: Kind, text: Text }

pub Line is fields.Fields

// The newest line is first. If there are more, pass `older` as `before` to get the next page.
pub data Page { lines: List<Line>, older: Text? }

const lines_per_page = 1_000

export query page(user: User, db: State, id: Text, before: Text?) -> Page {
  var lines = lines_in(user, db, id, LogPart { count: lines_per_page + 1, before })
  older = if lines.size > lines_per_page { some(copy lines[lines_per_page - 1].id) } else { none }
  lines.truncate(lines_per_page)
  Page { lines, older }
}

export query latest_note(user: User, db: State, id: Text) -> Line? {
  lines_in(user, db, id, LogPart { count: 1, kind: :note }).first()
}

fn lines_in(user: User, db: State, id: Str, part: LogPart) -> List<Line> {
  access.log(db, user, id, part).map(((line_id, entry)) => Line {
    id: line_id,
    at: entry.at,
    author: name_of(db.names, entry.author_id),
    kind: entry.kind,
    text: entry.text,
  })
}

export mutation post(_: User, id: Text, note: Note) -> After<Posting, ()> {
  After(Posting { id, note, reading: room.reading() })
}

data Posting { id: Text, note: Note, reading: Reading }

Posting is backend.Change {
  fn save(self, user: User, edit db: State, edit tx: Tx) {
    _ = access.changeover(db, user, @id, :post_note)
    db.take_room(@reading, @note.size)
    db.add_to_log(edit tx, @id, :note, @note.trim())
  }
}
