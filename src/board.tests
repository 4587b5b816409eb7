// These read back what the board shows. share/examples.tests has the plan that the answers were
// worked out from. A scene's clock is always a moment past the minute, so time to spare reads as a
// minute less than the round figure.
import test_tabs { BrowserTab, css, open_blank_tab }
import server/scenarios { becomes_true, move_clock, wait }
import ../share/examples { merger, monday, step }
import ./account { sign_in_by_form }
import ./main { play }
import ./scenes { gathered, planned, planned_as, side_by_side, words }
import ./changeovers

with scenarios, test_tabs

fn tone(tab: BrowserTab) -> Text { tab.attribute(css(".outlook"), "data-tone") else "" }

test "the turning point counts the started steps, and the crossing step is named" {
  play(() => {
    crew = planned()
    crew.get_through(["Freeze"])
    wait(30m)
    crew.bo.send(crew.start("Copy"))
    wait(10m)
    tab = crew.open(crew.ann, "board")
    [time, left, sum, if_now] = words(tab, ".turning-point p") else never
    expect time == "Mon 12:10 PM" and left.starts_with("2:29:5") and tone(tab) == "calm"
    expect sum == "That's the reopening, less 50m to undo 2 started steps."
    expect if_now == "A retreat called now would end 2h 29m before reopening."
    expect words(tab, ".carrying-on p") == [
      "Mon 11:20 AM",
      "Step 3, “Switch”, would cross it partway through.",
      "The work ends Mon 12:05 PM, 54m before reopening.",
    ]
  })
}

test "the board forecasts steps that overlap, and names the one that would cross" {
  play(() => {
    crew = side_by_side()
    expect words(crew.open(crew.ann, "board"), ".carrying-on p") == [
      "Mon 11:20 AM",
      "Step 5, “Switch”, would cross it partway through.",
      "The work ends Mon 11:45 AM, 1h 14m before reopening.",
    ]
  })
}

test "the turning point passes on a screen that has lost its network" {
  play(() => {
    crew = planned()
    crew.get_through(["Freeze"])
    crew.bo.send(crew.start("Copy"))
    wait(189m)
    tab = crew.open(crew.ann, "board")

    // Copy has overrun, so it's forecast to end right now, with a minute to spare.
    expect tone(tab) == "close"
      and tab.is_visible("Step 3, “Switch”, would cross it just by starting.")
    tab.set_network(:offline)
    wait(70s)
    expect tone(tab) == "late" and words(tab, ".countdown")[0].starts_with("Passed 0:00:1")
    expect tab.is_visible("A retreat called now would end 1m after reopening.")
    expect tab.is_visible("Step 2, “Copy”, crossed the turning point.")
  })
}

// Switch has started, so the turning point stays at 11:20.
test "the board turns amber half an hour before the turning point" {
  play(() => {
    crew = planned()
    crew.get_through(["Freeze", "Copy"])
    crew.ann.send(crew.start("Switch"))
    crew.lena.send(crew.remove("Check"))
    wait(109m)
    tab = crew.open(crew.ann, "board")
    expect words(tab, ".figure") == ["Mon 11:20 AM"] and tone(tab) == "calm"
    wait(62s)
    expect tone(tab) == "close"
  })
}

// No step crosses, but the second takes 215 minutes to undo, which leaves only until 9:20.
test "the board warns of a turning point that a step will bring close, though none crosses it" {
  play(() => {
    crew = planned_as([step("Freeze", "ann", 10, 5), step("Switch", "ann", 5, 215)])
    crew.ann.send(crew.start("Freeze"))
    tab = crew.open(crew.ann, "board")
    expect tab.is_visible("No step crosses the turning point.") and tone(tab) == "close"
    expect words(tab, ".figure") == ["Mon 12:55 PM"]
    expect words(tab, ".carrying-on p").has("The last time to turn back will then be Mon 9:20 AM.")
  })
}

test "a step after which a retreat ends exactly on time isn't marked as too late" {
  play(() => {
    crew = planned(Details { ..merger(), starts_at: monday(9, 30), reopens_at: monday(13, 55) })
    tab = crew.open(crew.ann, "board")
    expect words(tab, ".crossing b") == ["Check"] and words(tab, "li:has(.too-long) b") == ["Check"]
  })
}

test "a step that crosses just by starting is described as that" {
  play(() => {
    crew = planned()
    crew.get_through(["Freeze", "Copy"])
    wait(150m)
    tab = crew.open(crew.ann, "board")
    expect tone(tab) == "close"
    expect words(tab, ".carrying-on p") == [
      "Mon 11:30 AM",
      "Step 3, “Switch”, would cross it just by starting.",
      "The work ends Mon 1:05 PM, 6m after reopening.",
    ]
  })
}

test "times are in the reader's zone, and the countdown follows a clock that jumps" {
  play(() => {
    crew = gathered()
    tab = open_blank_tab()
    tab.set_time_zone("Asia/Tokyo")
    tab.visit("/changeovers/{crew.id}")
    sign_in_by_form(tab, "ann", "a-password")
    expect words(tab, ".figure") == ["Mon 10:00 PM"]
    move_clock(1h)
    wait(65s)
    expect words(tab, ".countdown")[0].starts_with("2:58:5")
  })
}

// A scene has one clock, but a tab that's offline can't know that the server's has moved too.
test "setting back the clock of a device that's offline wins it no time" {
  play(() => {
    crew = planned()
    tab = crew.open(crew.ann, "board")
    tab.set_network(:offline)
    move_clock(-1h)
    wait(5s)
    expect words(tab, ".countdown")[0].starts_with("3:59:5")
  })
}

test "offline, the countdown never shows more than is left, whatever the device's clock does" (
  moves: [ClockMove; 4],
) {
  play(() => {
    crew = planned()
    tab = crew.open(crew.ann, "board")
    tab.set_network(:offline)
    var moved = 0
    for minutes in moves {
      move_clock(1m * minutes)
      wait(2s)
      moved += minutes

      // A clock that has jumped ahead may have been asleep, so that time has to count as gone.
      shown = 239 - max(moved, 0)
      expect words(tab, ".countdown")[0].starts_with("{shown / 60}:{(shown % 60).zero_pad(2)}:5")
    }
  })
}

type ClockMove = Int where -50 <= it <= 50  // minutes

test "a plan that can be undone to the end says so, until the team has waited too long" {
  play(() => {
    crew = planned(Details { ..merger(), reopens_at: monday(14, 0) })
    tab = crew.open(crew.ann, "board")
    expect words(tab, ".carrying-on p")[..2] == [
      "No step crosses the turning point.",
      "Even after the last step, a retreat would end 9m before reopening.",
    ]

    tab.close()
    crew.get_through(["Freeze", "Copy", "Switch", "Check"])
    wait(4h)
    later = crew.open(crew.ann, "board")
    expect tone(later) == "late"
    expect words(later, ".carrying-on p")
      == ["Every step is finished.", "The work ended Mon 9:00 AM, 4h 59m before reopening."]
  })
}

test "a retreat shows when it will end, and slips as an undo job overruns" {
  play(() => {
    crew = planned()
    crew.get_through(["Freeze", "Copy"])
    wait(3h)
    crew.lena.send(crew.retreat())
    crew.bo.send(crew.start_undo("Copy"))
    tab = crew.open(crew.ann, "board")
    expect words(tab, ".outlook p") == [
      "Mon 12:50 PM",
      "9m before reopening",
      "0 of 2 undo jobs finished.",
      "2 steps never started, and won't now.",
    ]
    expect tone(tab) == "retreat"

    tab.close()
    wait(55m)
    later = crew.open(crew.ann, "board")
    expect words(later, ".outlook p")[..2] == ["Mon 1:05 PM", "6m after reopening"]
      and tone(later) == "late"
  })
}

// Where a piece of a row's track begins and how wide it is, as percentages.
fn drawn(tab: BrowserTab, row: Int, piece: Str) -> Text {
  tab.attribute(css(".timeline li:nth-child({row}) {piece}"), "style") else ""
}

test "the timeline draws each step, and the retreat that would follow it" {
  play(() => {
    crew = planned()
    crew.ann.send(crew.start("Freeze"))
    wait(27m)
    tab = crew.open(crew.bo, "board")
    expect words(tab, ".timeline time") == [
      "Mon 9:00 AM – 9:30 AM",
      "Mon 9:30 AM – 10:30 AM",
      "Mon 10:30 AM – 11:45 AM",
      "Mon 11:45 AM – 12:05 PM",
    ]
    expect words(tab, ".crossing b") == ["Switch"]
    expect words(tab, "li:has(.too-long) b") == ["Switch", "Check"]
    expect words(tab, ".timeline li:has(.badge.primary) b") == ["Copy", "Check"]
    tip = tab.attribute(css(".crossing .tail"), "data-tip") else ""
    expect tip.starts_with("A retreat after this step takes 1h 40m, and ends Mon 1:25")

    // The scale is 270 minutes long. Copy runs from minute 30 to 90, and leaves 50 to undo.
    expect drawn(tab, 2, ".bar") == "left: 11.1%; width: 22.2%;"
    expect drawn(tab, 2, ".tail") == "left: 33.3%; width: 18.5%;"
    expect drawn(tab, 2, ".now") == "left: 10%;" and drawn(tab, 2, ".reopening") == "left: 88.9%;"
  })
}

test "the timeline shows overlaps, the hours, and the last time to turn back" {
  play(() => {
    crew = side_by_side()
    crew.ann.send(crew.start("Freeze"))
    tab = crew.open(crew.bo, "board")

    // The scale is 270 minutes long. Mail runs from minute 30 to 120, and Files from 30 to 70, so
    // the retreat after Files begins when Mail ends, and has 60 minutes to undo.
    expect drawn(tab, 2, ".bar") == "left: 11.1%; width: 33.3%;"
    expect drawn(tab, 3, ".bar") == "left: 11.1%; width: 14.8%;"
    expect drawn(tab, 3, ".tail") == "left: 44.4%; width: 22.2%;"
    tip = tab.attribute(css(".timeline li:nth-child(3) .tail"), "data-tip") else ""
    expect tip.starts_with("A retreat after this step and “Mail” takes 1h, and ends Mon 12:00")

    expect words(tab, ".tick > *") == ["Mon", "10:00 AM", "11:00 AM", "12:00 PM", "1:00 PM"]
    expect tab.attribute(css(".tick:nth-of-type(2)"), "style") == "left: 44.4%;"
    expect words(tab, ".key.turning")
      == ["Last time to turn back, Mon 12:50 PM", "If you carry on, Mon 11:20 AM"]
    expect drawn(tab, 5, ".turning-point-line") == "left: 85.2%;"
    expect drawn(tab, 5, ".carrying-on-line") == "left: 51.9%;"
  })
}

test "the keyboard can find out how long a retreat after a step would take" {
  play(() => {
    crew = planned()
    tab = crew.open(crew.bo, "board")
    tab.press_in(css(".crossing summary"), "enter")
    expect words(tab, ".crossing details p")
      .has("A retreat after this step takes 1h 40m, and ends Mon 1:25 PM.")
  })
}

test "whatever a tooltip says on any tab, the keyboard can reach too" {
  play(() => {
    crew = planned()
    crew.get_through(["Freeze"])
    if each(false, true) { crew.lena.send(crew.retreat()) }
    tab = crew.open(crew.lena, each("board", "plan", "team", "log"))

    // A tooltip on a control shows when that has the focus. Any other has to be in a row that
    // opens.
    tipped = ":is([data-tip], [title]):not(a, button, input, summary, [tabindex])"
    var reached = 0
    for row in 1..=tab.count(css(".timeline li")) {
      in_row = ".timeline li:nth-child({row})"
      if tab.count(css("{in_row} {tipped}")) == 0 { continue }
      tip = tab.attribute(css("{in_row} {tipped}"), "data-tip") else never
      tab.press_in(css("{in_row} summary"), "enter")
      expect tab.has_text(css("{in_row} details"), tip)
      reached += 1
    }

    expect tab.count(css(tipped)) == reached
  })
}

test "when the lead calls a retreat, an open board turns into the undo list" {
  play(() => {
    crew = planned()
    crew.get_through(["Freeze", "Copy"])
    crew.ann.send(crew.start("Switch"))
    tab = crew.open(crew.bo, "board")
    crew.lena.send(crew.retreat())
    expect becomes_true(
      5s,
      () => words(tab, ".timeline b") == ["Undo: Switch", "Undo: Copy", "Undo: Freeze"],
    )
    expect words(tab, ".timeline .step-number") == ["3", "2", "1"]
    expect words(tab, ".timeline time")
      == ["Mon 9:00 AM – 9:50 AM", "Mon 9:50 AM – 10:30 AM", "Mon 10:30 AM – 10:40 AM"]
  })
}

test "a reopening that's far ahead, or long gone, still draws" {
  play(() => {
    crew = planned()
    far = Details {
      ..merger(),
      starts_at: Moment.from_seconds(-62_000_000_000),
      reopens_at: Moment.from_seconds(253_402_300_000),
    }

    far_id = crew.lena.send(Server.changeovers.create_from(crew.id, far))
    wait(48h)
    tab = crew.ann.open_tab("/changeovers/{far_id}")
    expect words(tab, ".countdown")[0].starts_with("Dec 31, in ")
      and words(tab, ".timeline b").size == 4
    tab.visit("/changeovers/{crew.id}")
    expect words(tab, ".countdown")[0].starts_with("Passed 44:00:")
    expect words(tab, ".verdict")
      == ["Step 1, “Freeze”, hadn't started when the turning point passed."]
  })
}
