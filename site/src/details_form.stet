// The dialogs that ask for a changeover's name, departments and times.
import editing { Draft }
import router
import widgets/dialog
import ../../share/details { Details }
import ./layout { Field }
import ../../src/changeovers

pub view NewChangeover(on.close) {
  var draft = Draft<Details>.blank()

  <dialog.Dialog class="roomy" aria-label="New changeover" on.close={on.close()}>
    <form
      edits={edit @draft}
      key={1}
      on.submit={
        id = await Server.changeovers.create(form)
        router.push("/changeovers/{id}?tab=team")
      }
    >
      <h2>"New changeover"</h2>
      <DetailsFields details={edit @draft}/>
      <footer>
        <button type="button" on.click={on.close()}>"Cancel"</button>
        <button class="primary">"Create"</button>
      </footer>
    </form>
  </dialog.Dialog>
}

view DetailsFields(edit details: Draft<Details>) {
  <Field label="Name" value={edit @details.name} required autofocus/>
  <div class="pair">
    <Field label="First department" value={edit @details.first_department} required/>
    <Field label="Second department" value={edit @details.second_department} required/>
  </div>
  <div class="pair">
    <Field label="Work starts" type="datetime-local" value={edit @details.starts_at} required/>
    <Field
      label="Business reopens"
      type="datetime-local"
      value={edit @details.reopens_at}
      required
    />
  </div>
}
