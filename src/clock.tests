// Whole weekends in New York, from Friday at 6 PM to Monday at 6 AM. In 2027 its clocks go forward
// on March 14 and back on November 7, both at 2 AM. If they didn't, and all went to plan:
//
//   step    runs                  undo     turning point
//   Freeze  Fri 6 PM - Fri 8 PM    1h      Mon 5:00 AM
//   Copy    Fri 8 PM - Sat 4 PM   12h      Sun 5:00 PM
//   Switch  Sat 4 PM - Sun 4 AM   15h 30m  Sun 1:30 AM, which this step crosses
import test_tabs { BrowserTab, css, open_blank_tab }
import time
import server/scenarios { kill, move_clock, start, wait }
import ../share/details { Details }
import ../share/examples { merger, step }
import ./account { sign_in_by_form }
import ./log
import ./main { play }
import ./scenes { Crew, planned_as, words }

with scenarios, test_tabs

fn moment(text: Str) -> Moment { time.parse(text) else never }

// Sets the clock to just after the start, and plans the three steps above.
fn weekend_begins(starts: Str, reopens: Str) -> Crew {
  move_clock(moment(starts) - merger().starts_at)
  planned_as(
    [
      step("Freeze", "ann", 120, 60), step("Copy", "bo", 1_200, 720),
      step("Switch", "ann", 720, 930),
    ],
    Details { ..merger(), starts_at: moment(starts), reopens_at: moment(reopens) },
  )
}

fn open_in_new_york(crew: Crew) -> BrowserTab {
  tab = open_blank_tab()
  tab.set_time_zone("America/New_York")
  tab.visit("/changeovers/{crew.id}")
  if tab.is_visible("Password") { sign_in_by_form(tab, "lena", "a-password") }
  tab
}

// A tab ticks every second, so it's too slow to leave one open all weekend.
fn glance(crew: Crew, selector: Str) -> List<Text> {
  tab = open_in_new_york(crew)
  seen = words(tab, selector)
  tab.close()
  seen
}

test "a weekend goes wrong, and is all undone by Monday" {
  set_time_limit(2m)
  play(() => {
    crew = weekend_begins("2027-03-05T18:00:00-05:00", "2027-03-08T06:00:00-05:00")
    expect glance(crew, ".figure") == ["Mon 6:00 AM", "Sun 1:30 AM"]
    expect glance(crew, ".countdown")[0].starts_with("59:59:")

    // Freeze ends half an hour early, and then nothing happens for an hour.
    crew.ann.send(crew.start("Freeze"))
    wait(90m)
    crew.ann.send(crew.finish("Freeze"))
    wait(1h)
    crew.bo.send(crew.start("Copy"))

    // By Saturday at 6:30 PM, the server has restarted, and Copy is two hours late.
    kill()
    start([])
    wait(22h)
    expect glance(crew, ".figure, .timeline time") == [
      "Sun 5:00 PM",
      "Sun 1:30 AM",
      "Fri 6:00 PM – 7:30 PM",
      "Fri 8:30 PM – Sat 6:30 PM",
      "Sat 6:30 PM – Sun 6:30 AM",
    ]
    crew.bo.send(crew.finish("Copy"))
    _ = crew.lena.send(crew.change("Copy", it => it.undo_minutes = 840))
    expect glance(crew, ".figure, .timing")
      == ["Sun 3:00 PM", "Sat 11:30 PM", "It's waiting for the lead's go-ahead."]

    // Lena tries Switch, and gives up at 10:30 PM.
    crew.lena.send(crew.go_ahead("Switch"))
    crew.ann.send(crew.start("Switch"))
    wait(4h)
    crew.lena.send(crew.retreat())
    expect glance(crew, ".figure, .countdown") == ["Mon 5:00 AM", "59m before reopening"]

    // Undoing Switch takes 90 minutes too long, and undoing Copy wins back an hour.
    undo(crew, "Switch", 17h)
    expect glance(crew, ".figure, .countdown, .timeline time") == [
      "Mon 6:30 AM",
      "31m after reopening",
      "Sat 10:30 PM – Sun 3:30 PM",
      "Sun 3:30 PM – Mon 5:30 AM",
      "Mon 5:30 AM – 6:30 AM",
    ]
    undo(crew, "Copy", 13h)
    undo(crew, "Freeze", 1h)
    wait(3h)
    expect glance(crew, ".outlook h2, .figure, .countdown") == [
      "Everything was undone",
      "Mon 5:30 AM",
      "29m before reopening",
      "Retreat called Sat 10:30 PM",
    ]

    lines = crew.bo.send(Server.log.page(crew.id, none)).lines.reversed()
    expect lines[5..].map(line => "{line.author}: {line.text}") == [
      "Lena: Added “Switch”",
      "Ann: Started “Freeze”",
      "Ann: Finished “Freeze”",
      "Bo: Started “Copy”",
      "Bo: Finished “Copy”",
      "Lena: Changed “Copy”: minutes to undo from 720 to 840",
      "Lena: Gave the go-ahead to pass the turning point, from “Switch” on",
      "Ann: Started “Switch”",
      "Lena: Called a retreat, with 3 steps to undo",
      "Lena: Started undoing “Switch”",
      "Lena: Finished undoing “Switch”",
      "Lena: Started undoing “Copy”",
      "Lena: Finished undoing “Copy”",
      "Lena: Started undoing “Freeze”",
      "Lena: Finished undoing “Freeze”",
    ]
  })
}

fn undo(crew: Crew, title: Str, time_taken: Duration) {
  crew.lena.send(crew.start_undo(title))
  wait(time_taken)
  crew.lena.send(crew.finish_undo(title))
}

test "when the clocks go forward, the weekend is an hour shorter" {
  play(() => {
    crew = weekend_begins("2027-03-12T18:00:00-05:00", "2027-03-13T06:00:00-05:00")

    // It's still winter time when Lena types a reopening that's in summer time.
    tab = open_in_new_york(crew)
    tab.click("Name and times")
    tab.type("Business reopens", "2027-03-15T06:00")
    tab.click("Save")
    expect crew.board().details.reopens_at == moment("2027-03-15T06:00:00-04:00")
    expect words(tab, ".countdown")[0].starts_with("58:59:")
    expect words(tab, ".figure") == ["Mon 6:00 AM", "Sun 12:30 AM"]
    expect words(tab, ".timeline time")[2] == "Sat 4:00 PM – Sun 5:00 AM"
  })
}

test "when the clocks go back, a time that comes twice says which it is" {
  play(() => {
    crew = weekend_begins("2027-11-05T18:00:00-04:00", "2027-11-08T06:00:00-05:00")
    expect glance(crew, ".countdown")[0].starts_with("60:59:")
    expect glance(crew, ".timeline time")[2] == "Sat 4:00 PM – Sun 3:00 AM"
    tab = open_in_new_york(crew)
    for (undo_minutes, turning_point) in [
      (900, "Sun 2:00 AM"),
      (901, "Sun 1:59 AM EST"),
      (960, "Sun 1:00 AM EST"),
      (961, "Sun 1:59 AM EDT"),
      (1_020, "Sun 1:00 AM EDT"),
      (1_021, "Sun 12:59 AM"),
    ] {
      _ = crew.lena.send(crew.change("Switch", it => it.undo_minutes = undo_minutes))
      wait(5s)
      expect words(tab, ".figure") == ["Mon 6:00 AM", turning_point]
    }
  })
}

test "the timeline's axis has days and round hours, even when the clocks change" {
  (starts, reopens) = each(
    ("2027-03-12T18:00:00-05:00", "2027-03-15T06:00:00-04:00"),
    ("2027-11-05T18:00:00-04:00", "2027-11-08T06:00:00-05:00"),
  )

  play(() => {
    ticks = glance(weekend_begins(starts, reopens), ".tick > *").join(" ")
    expect ticks == "Sat 12:00 AM 12:00 PM Sun 12:00 AM 12:00 PM Mon 12:00 AM"
  })
}

test "the axis of a longer changeover has dates" {
  play(() => {
    crew = weekend_begins("2027-03-12T18:00:00-05:00", "2027-03-19T06:00:00-04:00")
    expect glance(crew, ".tick > *").join(" ") == "Sat Mar 13 Mon Mar 15 Wed Mar 17 Fri Mar 19"
  })
}

test "a typed time that comes twice means the first, and one that's skipped moves on by the gap" {
  (typed, saved) = each(
    ("2027-11-07T01:30", "2027-11-07T01:30:00-04:00"),
    ("2027-03-14T02:30", "2027-03-14T03:30:00-04:00"),
  )

  play(() => {
    crew = weekend_begins("2027-03-12T18:00:00-05:00", "2027-03-13T06:00:00-05:00")
    tab = open_in_new_york(crew)
    tab.click("Name and times")
    tab.type("Business reopens", typed)
    tab.click("Save")
    expect crew.board().details.reopens_at == moment(saved)
  })
}

// The form's field shows both 1:30s alike, and reads 1:30 as the first.
test "saving the form doesn't move a time that comes twice" {
  play(() => {
    crew = weekend_begins("2027-11-07T01:30:00-05:00", "2027-11-08T06:00:00-05:00")
    crew.ann.send(crew.start("Freeze"))
    tab = open_in_new_york(crew)
    tab.click("Name and times")
    tab.type("Business reopens", "2027-11-08T07:00")
    tab.click("Save")
    expect crew.last_line() == "Changed the details: reopening 1h later"
    expect words(tab, "hgroup p")
      == ["North and South · Sun, Nov 7, 1:30 AM EST to Mon, Nov 8, 7:00 AM"]

    tab.click("Name and times")
    tab.type("Business reopens", "2027-11-07T01:45")
    tab.click("Save")
    expect tab.has_text(css("form"), "The reopening has to come after the start.")
  })
}
