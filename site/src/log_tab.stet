// Who did what and when, and a box for the team's notes.
import extra/data_table { DataTable }
import ../../src/board { Board }
import ../../src/log
import ./times

pub view LogTab(board: Board) {
  var before: Text? = none
  live page = Server.log.page(board.id, @before)
  live lines = @page?.lines
  live columns = [
    data_table.column("text", "What happened", sortable: false, cell_class: "log-text"),
    data_table.column("kind", "Kind", filter: true),
    data_table.column("author", "Who", filter: true),
    data_table.column("at", "When", searchable: false),
  ]
  live table = data_table.table(@lines, row => row.id, @columns)

  if board.allowed.has(:post_note) { <NoteForm id={board.id}/> }
  <DataTable table={@table} label="Log">
    view cell(row, field) {
      match field {
        "at" => <time>{times.in_full(row.at)}</time>
        "kind" => <span class="badge" class.warning={row.kind is :decision}>{row.kind.name}</span>
        else => "{@table.cell_text(row, field)}"
      }
    }
  </DataTable>
  if @before is not none or @page?.older is not none {
    <div class="row">
      <p class="muted">"This log is long, so the table and its search cover a part at a time."</p>
      <button disabled={@before is none} on.click={@before = none}>"Newest lines"</button>
      <button disabled={@page?.older is none} on.click={@before = @page?.older}>
        "Older lines"
      </button>
    </div>
  }
}

view NoteForm(id: Text) {
  <form
    class="row note-form"
    on.submit={
      await Server.log.post(id, form)
      form.reset()
    }
  >
    <div><input name="note" aria-label="Note" placeholder="Tell the team something" required/></div>
    <button>"Post"</button>
  </form>
}
