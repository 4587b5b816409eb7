// A dialog asks before Escape or a click outside discards what has been changed in it.
import test_tabs { BrowserTab, css }
import server/scenarios
import ./main { play }
import ./scenes { side_by_side, words }

with scenarios, test_tabs

type Exit = escape | click_outside

fn leave_by(tab: BrowserTab, exit: Exit) {
  match exit {
    :escape => tab.press("escape")
    :click_outside => {
      tab.point_at(css("dialog.roomy"), -20.0, 20.0)
      tab.pointer_down()
      tab.pointer_up()
    }
  }
}

const question = "Discard your changes?"
const how_to_undo = "Point MX back at the old relay"

test "Lena is asked before her instructions are discarded, and can keep them and save" {
  play(() => {
    crew = side_by_side()
    tab = crew.open(crew.lena, "plan")
    tab.click("Edit Mail")
    tab.type("How to undo it", how_to_undo)
    for exit in [Exit.click_outside, :escape] {
      leave_by(tab, exit)
      expect tab.is_visible(question)
      tab.click("Keep editing")
      expect tab.value("How to undo it") == how_to_undo
    }

    tab.click("Save")
    expect tab.count(css("dialog")) == 0 and crew.step("Mail").details.how_to_undo == how_to_undo
  })
}

test "if she accepts, the dialog closes, and the step is unchanged when she next opens it" {
  play(() => {
    crew = side_by_side()
    (tab, before) = (crew.open(crew.lena, "plan"), crew.board())
    tab.click("Edit Mail")
    tab.type("How to undo it", how_to_undo)
    leave_by(tab, :escape)
    tab.click("Discard")
    expect tab.count(css("dialog")) == 0 and crew.board() == before
    expect not tab.has_text(css("body"), how_to_undo)

    tab.click("Edit Mail")
    expect tab.value("How to undo it") == ""
    leave_by(tab, :escape)
    expect tab.count(css("dialog")) == 0
  })
}
