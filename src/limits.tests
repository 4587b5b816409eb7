// The most that each field takes. plan.tests has the limit on a plan's steps.
import test_tabs { BrowserTab }
import server/scenarios
import ./main { play }
import ./scenes { Crew, side_by_side }

with scenarios, test_tabs

// Lena sends one too many, which saves nothing, and then `most`.
fn try_limit(
  crew: Crew,
  tab: BrowserTab,
  label: Str,
  button: Str,
  most: Str,
  one_more: Str,
  message: Str,
) {
  lines = crew.lines()
  tab.type(label, one_more)
  tab.click(button)
  expect tab.is_visible(message) and crew.lines() == lines
  tab.type(label, most)
  tab.click(button)
  expect not tab.is_visible(message) and crew.lines().size == lines.size + 1
}

// Each takes two bytes, so a limit that counted bytes would show.
fn letters(count: Size) -> Text { "é".repeat(count) }

test "a changeover's name has up to 80 characters" {
  play(() => {
    crew = side_by_side()
    tab = crew.open(crew.lena, "board")
    tab.click("Name and times")
    message = "Enter a name of up to 80 characters."
    try_limit(crew, tab, "Name", "Save", letters(80), letters(81), message)
    expect crew.board().details.name == letters(80)
  })
}

test "a step's name has up to 120 characters, its instructions 4,000 and its undoing a week" {
  play(() => {
    crew = side_by_side()
    tab = crew.open(crew.lena, "plan")
    for (label, most, one_more, message) in [
      ("How to do it", letters(4_000), letters(4_001), "Keep this to 4,000 characters."),
      ("How to undo it", letters(4_000), letters(4_001), "Keep this to 4,000 characters."),
      ("Minutes to undo", "10080", "10081", "Enter from 0 to 10,080 minutes."),
      (
        "What has to be done",
        letters(120),
        letters(121),
        "Name the step, in up to 120 characters.",
      ),
    ] {
      tab.click("Edit Mail")
      try_limit(crew, tab, label, "Save", most, one_more, message)
    }

    saved = crew.step(letters(120)).details
    expect saved.how_to_do == letters(4_000) and saved.how_to_undo == letters(4_000)
    expect saved.undo_minutes == 10_080
  })
}

test "a note has up to 500 characters" {
  play(() => {
    crew = side_by_side()
    tab = crew.open(crew.lena, "log")
    message = "Write a note of up to 500 characters."
    try_limit(crew, tab, "Note", "Post", letters(500), letters(501), message)
    expect crew.last_line() == letters(500)
  })
}
