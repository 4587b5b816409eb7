// A dialog asks before Escape or a click outside discards what has been changed in it.
import runtime
import test_tabs { BrowserTab, css }
import server/scenarios
import server/scenarios { wait }
import ./main { play }
import ./scenes { Crew, side_by_side, words }

with scenarios, test_tabs

type Exit = escape | click_outside

fn leave_by(tab: BrowserTab, exit: Exit) {
  match exit {
    :escape => tab.press("escape")
    :click_outside => {
      tab.point_at(css("dialog.roomy"), -20.0, 20.0)
      tab.pointer_down()
      tab.pointer_up()
    }
  }
}

const question = "Discard your changes?"
const how_to_undo = "Point MX back at the old relay"

test "Lena is asked before her instructions are discarded, and can keep them and save" {
  play(() => {
    crew = side_by_side()
    tab = crew.open(crew.lena, "plan")
    tab.click("Edit Mail")
    tab.type("How to undo it", how_to_undo)
    for exit in [Exit.click_outside, :escape] {
      leave_by(tab, exit)
      expect tab.is_visible(question)
      tab.click("Keep editing")
      expect tab.value("How to undo it") == how_to_undo
    }

    tab.click("Save")
    expect tab.count(css("dialog")) == 0 and crew.step("Mail").details.how_to_undo == how_to_undo
  })
}

test "if she accepts, the dialog closes, and the step is unchanged when she next opens it" {
  play(() => {
    crew = side_by_side()
    (tab, before) = (crew.open(crew.lena, "plan"), crew.board())
    tab.click("Edit Mail")
    tab.type("How to undo it", how_to_undo)
    leave_by(tab, :escape)
    tab.click("Discard")
    expect tab.count(css("dialog")) == 0 and crew.board() == before
    expect not tab.has_text(css("body"), how_to_undo)

    tab.click("Edit Mail")
    expect tab.value("How to undo it") == ""
    leave_by(tab, :escape)
    expect tab.count(css("dialog")) == 0
  })
}

// ## Every dialog, and every field

table Editor     | button: Str {
  step           | "Edit Mail"
  name_and_times | "Name and times"
  new_changeover | "New changeover"
  use_again      | "Use again"
}

fn opened(crew: Crew, editor: Editor) -> BrowserTab {
  tab = if editor is :new_changeover {
    crew.lena.open_tab("/")
  } else {
    crew.open(crew.lena, "plan")
  }

  tab.click(editor.button)
  tab
}

// Each field of a dialog, with something new to put in it. Some of these couldn't be saved.
fn entries(editor: Editor) -> List<(Str, Str)> {
  if editor is :step {
    return [
      ("What has to be done", ""),
      ("Owner", "Bo (South)"),
      ("Minutes to do", "an hour"),
      ("Minutes to undo", "31"),
      ("Waits for", "No other step"),
      ("How to do it", " "),
      ("How to undo it", how_to_undo),
    ]
  }

  [
    ("Name", "Other"),
    ("First department", "East"),
    ("Second department", "West"),
    ("Work starts", "2027-03-06T08:00"),
    ("Business reopens", "2027-03-08T06:00"),
  ]
}

test "a change to any one field is asked about, and is only lost by Discard or Cancel" {
  set_time_limit(5m)
  (editor, exit) = (each(Editor.all), each(Exit.all))
  play(() => {
    crew = side_by_side()
    (tab, before) = (opened(crew, editor), crew.board())
    for i, (label, text) in entries(editor) {
      tab.type(label, text)
      typed = tab.value(label)
      leave_by(tab, exit)
      expect tab.is_visible(question)
      if i % 2 == 0 { tab.click("Keep editing") } else { tab.press("escape") }
      expect not tab.is_visible(question) and tab.value(label) == typed

      if i % 2 == 0 {
        tab.click("Cancel")
      } else {
        leave_by(tab, exit)
        tab.click("Discard")
      }

      expect tab.count(css("dialog")) == 0
      tab.click(editor.button)
    }

    expect crew.board() == before
  })
}

test "a dialog closes at once if it's unchanged, or has been changed back" {
  set_time_limit(2m)
  (editor, exit) = (each(Editor.all), each(Exit.all))
  play(() => {
    tab = opened(side_by_side(), editor)
    leave_by(tab, exit)
    expect tab.count(css("dialog")) == 0

    tab.click(editor.button)
    (label, text) = entries(editor)[0]
    for entry in [Text(text), tab.value(label)] { tab.type(label, entry) }
    leave_by(tab, exit)
    expect tab.count(css("dialog")) == 0
  })
}

test "a step that's chosen or taken off is a change too" {
  is_added = each(true, false)
  play(() => {
    crew = side_by_side()
    tab = crew.open(crew.lena, "plan")
    tab.click("Edit Shares")
    if is_added {
      tab.type("Chosen steps", "mail")
      tab.click(css("[role=option]"))
    } else {
      tab.click(css(".chip-remove"))
    }

    chips = words(tab, "dialog .chip")
    tab.press_in("How to do it", "escape")
    tab.click("Keep editing")
    expect words(tab, "dialog .chip") == chips and chips.size == if is_added { 2 } else { 0 }
  })
}

test "someone else's change isn't asked about, and a save that was refused is" {
  play(() => {
    crew = side_by_side()
    tab = opened(crew, :step)
    _ = crew.lena.send(crew.change("Mail", it => it.owner_id = crew.bo_id))
    wait(5s)
    leave_by(tab, :escape)
    expect tab.count(css("dialog")) == 0

    tab.click("Edit Mail")
    tab.type("How to undo it", how_to_undo)
    runtime.simulate_memory_shortage(true)
    tab.click("Save")
    expect tab.has_text(css("dialog"), "This site is nearly full")
    leave_by(tab, :escape)
    expect tab.is_visible(question)
  })
}

// A browser may close a dialog by itself at a second Escape, so the click is to have this run in
// one.
test "pressing Escape again and again loses nothing" {
  play(() => {
    tab = opened(side_by_side(), :step)
    tab.type("How to undo it", how_to_undo)
    leave_by(tab, :click_outside)
    for presses in 1..=7 {
      tab.press("escape")
      expect tab.is_visible(question) == (presses % 2 == 0)
    }

    expect tab.value("How to undo it") == how_to_undo
  })
}
