// The forms that add a step and edit one.
import editing { Draft }
import text_search
import widgets/combobox
import ../../share/steps { Step, StepDetails, Waits }
import ../../src/board { Board }
import ../../src/plan
import ./form_dialog { FormDialog }
import ./layout { Field }

pub view NewStepForm(board: Board) {
  var draft = Draft<StepDetails>.blank()

  <form
    class="card new-step"
    edits={edit @draft}
    key={board.id}
    on.submit={
      await Server.plan.add(board.id, form)
      form.reset()
      Window.focus("new-step")
    }
  >
    <h2>"Add a step"</h2>
    <div class="step-fields">
      <Field label="What has to be done" id="new-step" value={edit @draft.title} required/>
      <OwnerAndMinutes board={board} step={edit @draft}/>
    </div>
    <WaitsFor above={board.checklist.steps} waits={edit @draft.waits_for}/>
    <details>
      <summary>"Instructions"</summary>
      <div class="pair"><Instructions step={edit @draft}/></div>
    </details>
    <div><button class="primary">"Add step"</button></div>
  </form>
}

pub view StepEditor(board: Board, step: Step, has_started: Bool, on.close) {
  var draft = Draft.of(step.details)

  // If the step starts while this is open, the person may have a new title or choice to take back.
  var is_fixed = has_started
  live position = board.checklist.position_of(step.id) else 0
  live above = board.checklist.steps.first_items(@position).list()

  <FormDialog label="Edit step" form_id="edit-step" on.close={on.close()}>
    <form
      id="edit-step"
      edits={edit @draft}
      key={step.id}
      on.submit={
        await Server.plan.update(board.id, step.id, form)
        on.close()
      }
    >
      <h2>"Edit step"</h2>
      if has_started {
        <p class="alert warning">
          "This step has started, so it keeps its name and what it waits for, and its undo minutes move the turning point."
        </p>
      }
      <div class="step-fields">
        <Field label="What has to be done" value={edit @draft.title} required readonly={@is_fixed}/>
        <OwnerAndMinutes board={board} step={edit @draft}/>
      </div>
      <WaitsFor above={@above} waits={edit @draft.waits_for} is_fixed={@is_fixed}/>
      <Instructions step={edit @draft}/>
      <footer>
        <button type="button" on.click={on.close()}>"Cancel"</button>
        <button class="primary">"Save"</button>
      </footer>
    </form>
  </FormDialog>
}

view OwnerAndMinutes(board: Board, edit step: Draft<StepDetails>) {
  <div>
    <label>
      "Owner"
      <select value={edit @step.owner_id} required>
        <option value="">"Choose…"</option>
        for teammate in board.team {
          <option value={teammate.id}>
            "{teammate.name} ({board.details.department(teammate.side)})"
          </option>
        }
      </select>
    </label>
  </div>
  <Field label="Minutes to do" inputmode="numeric" value={edit @step.do_minutes} required/>
  <Field label="Minutes to undo" inputmode="numeric" value={edit @step.undo_minutes} required/>
}

view WaitsFor(above: [Step], edit waits: Draft<Waits>, is_fixed: Bool = false) {
  var search = ""
  live ids = @waits.chosen.map(id => Text(id.text()))
  live options = List.filled_by(above.size, i => combobox.Option {
    value: above[i].id,
    label: "{i + 1}. {above[i].details.title}",
  })

  // A step that has been removed or moved down meanwhile keeps a chip, so that it can be taken off.
  live chips = @options.filter(option => @ids.has(option.value))
    + @ids
      .filter(id => not above.any(step => step.id == id))
      .map(id => combobox.Option { value: id, label: "A step that's no longer above" })

  fn choose(picked: [combobox.Option]) {
    @waits.chosen.clear()
    for id in picked.map(option => option.value).sorted() { @waits.chosen.add().set(id) }
  }

  <div class="waits-for">
    <label>
      "Waits for"
      <select value={edit @waits} disabled={is_fixed}>
        <option value="all_above">"Every step above"</option>
        <option value="chosen">"Only chosen steps"</option>
        <option value="no_step">"No other step"</option>
      </select>
    </label>
    if @waits.text() == "chosen" {
      if is_fixed {
        <p>{@chips.map(chip => chip.label).join(", ")}</p>
      } else {
        <combobox.MultiSelect
          aria-label="Chosen steps"
          placeholder="Choose a step above"
          form-part={edit @waits.chosen}
          chosen={@chips}
          options={@options.filter(option => text_search.contains(option.label, @search))}
          no_options="No step above matches."
          on.search={@search = value}
          on.change={choose(value)}
        />
      }
    }
  </div>
}

view Instructions(edit step: Draft<StepDetails>) {
  <div><label>"How to do it" <textarea value={edit @step.how_to_do}></textarea></label></div>
  <div><label>"How to undo it" <textarea value={edit @step.how_to_undo}></textarea></label></div>
}
