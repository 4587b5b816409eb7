// A dialog that holds a form. Escape and a click outside are easy slips, so they ask before they
// discard what has been changed in it.
import form_state
import widgets/dialog

pub view FormDialog(label: Str, form_id: Str, children: view(), on.close) {
  action leave() {
    skip if running

    if not form_state.is_dirty(form_id) or await confirm_discarding() { return on.close() }

    // After several in a row, Chromium sends the Escape that declined to this dialog too.
    await sleep(0s)
  }

  <dialog.Dialog class="roomy" aria-label={label} on.close={leave()}>children()</dialog.Dialog>
}

fn confirm_discarding() -> Bool {
  await dialog.confirm(
    "Discard your changes?",
    "They haven't been saved.",
    accept: "Discard",
    decline: "Keep editing",
    is_destructive: true,
  )
}
