// The forms that add a step and edit one.
import editing { Draft }
import widgets/dialog
import ../../share/steps { Step, StepDetails }
import ../../src/board { Board }
import ../../src/plan
import ./layout { Field }

pub view NewStepForm(board: Board) {
  var draft = Draft<StepDetails>.blank()

  <form
    class="card new-step"
    edits={edit @draft}
    key={board.id}
    on.submit={
      await Server.plan.add(board.id, form)
      form.reset()
      Window.focus("new-step")
    }
  >
    <h2>"Add a step"</h2>
    <div class="step-fields">
      <Field label="What has to be done" id="new-step" value={edit @draft.title} required/>
      <OwnerAndMinutes board={board} step={edit @draft}/>
    </div>
    <details>
      <summary>"Instructions"</summary>
      <div class="pair"><Instructions step={edit @draft}/></div>
    </details>
    <div><button class="primary">"Add step"</button></div>
  </form>
}

pub view StepEditor(board: Board, step: Step, has_started: Bool, on.close) {
  var draft = Draft.of(step.details)

  // If the step starts while this is open, the person may have a new title to take back.
  var is_title_fixed = has_started

  <dialog.Dialog class="roomy" aria-label="Edit step" on.close={on.close()}>
    <form
      edits={edit @draft}
      key={step.id}
      on.submit={
        await Server.plan.update(board.id, step.id, form)
        on.close()
      }
    >
      <h2>"Edit step"</h2>
      if has_started {
        <p class="alert warning">
          "This step has started, so it keeps its name, and its undo minutes move the turning point."
        </p>
      }
      <div class="step-fields">
        <Field
          label="What has to be done"
          value={edit @draft.title}
          required
          readonly={@is_title_fixed}
        />
        <OwnerAndMinutes board={board} step={edit @draft}/>
      </div>
      <Instructions step={edit @draft}/>
      <footer>
        <button type="button" on.click={on.close()}>"Cancel"</button>
        <button class="primary">"Save"</button>
      </footer>
    </form>
  </dialog.Dialog>
}

view OwnerAndMinutes(board: Board, edit step: Draft<StepDetails>) {
  <div>
    <label>
      "Owner"
      <select value={edit @step.owner_id} required>
        <option value="">"Choose…"</option>
        for teammate in board.team {
          <option value={teammate.id}>
            "{teammate.name} ({board.details.department(teammate.side)})"
          </option>
        }
      </select>
    </label>
  </div>
  <Field label="Minutes to do" inputmode="numeric" value={edit @step.do_minutes} required/>
  <Field label="Minutes to undo" inputmode="numeric" value={edit @step.undo_minutes} required/>
}

view Instructions(edit step: Draft<StepDetails>) {
  <div><label>"How to do it" <textarea value={edit @step.how_to_do}></textarea></label></div>
  <div><label>"How to undo it" <textarea value={edit @step.how_to_undo}></textarea></label></div>
}
