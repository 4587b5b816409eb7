// The dialogs that ask for a changeover's name, departments and times.
import editing { Draft }
import locale
import router
import ../../share/details { Details }
import ./form_dialog { FormDialog }
import ./layout { Field }
import ../../src/board { Board }
import ../../src/changeovers

// With an `original`, the new changeover gets that one's team and steps.
pub view NewChangeover(original: Board? = none, on.close) {
  var draft = Draft<Details>.blank().preset((edit new) => if original is some(board) {
    new.name.set(board.details.name)
    new.first_department.set(board.details.first_department)
    new.second_department.set(board.details.second_department)
  })

  <FormDialog label="New changeover" form_id="new-changeover" on.close={on.close()}>
    <form
      id="new-changeover"
      edits={edit @draft}
      key={1}
      on.submit={
        if original is some(board) {
          id = await Server.changeovers.create_from(board.id, form)
          router.push("/changeovers/{id}?tab=plan")
        } else {
          id = await Server.changeovers.create(form)
          router.push("/changeovers/{id}?tab=team")
        }
      }
    >
      <h2>"New changeover"</h2>
      if original is not none {
        <p class="muted">
          "It gets the same team and steps, with nothing started. You'll lead it."
        </p>
      }
      <DetailsFields details={edit @draft}/>
      <footer>
        <button type="button" on.click={on.close()}>"Cancel"</button>
        <button class="primary">"Create"</button>
      </footer>
    </form>
  </FormDialog>
}

pub view DetailsEditor(board: Board, on.close) {
  var draft = Draft.of(board.details)

  <FormDialog label="Name and times" form_id="name-and-times" on.close={on.close()}>
    <form
      id="name-and-times"
      edits={edit @draft}
      key={board.id}
      on.submit={
        await Server.changeovers.update(board.id, form)
        on.close()
      }
    >
      <h2>"Name and times"</h2>
      <DetailsFields details={edit @draft}/>
      <footer>
        <button type="button" on.click={on.close()}>"Cancel"</button>
        <button class="primary">"Save"</button>
      </footer>
    </form>
  </FormDialog>
}

view DetailsFields(edit details: Draft<Details>) {
  <Field label="Name" value={edit @details.name} required autofocus/>
  <div class="pair">
    <Field label="First department" value={edit @details.first_department} required/>
    <Field label="Second department" value={edit @details.second_department} required/>
  </div>
  <div class="pair">
    <Field label="Work starts" type="datetime-local" value={edit @details.starts_at} required/>
    <Field
      label="Business reopens"
      type="datetime-local"
      value={edit @details.reopens_at}
      required
    />
  </div>
  if locale.zone_name() is some(zone) {
    <small class="muted">"Times are in your own zone, {zone}."</small>
  }
}
