// These read back what the board shows. share/examples.tests has the plan that the answers were
// worked out from. A scene's clock is always a moment past the minute, so time to spare reads as a
// minute less than the round figure.
import test_tabs { BrowserTab, css, open_blank_tab }
import server/scenarios { move_clock, wait }
import ../share/examples { merger, monday }
import ./account { sign_in_by_form }
import ./main { play }
import ./scenes { gathered, planned, words }

with scenarios, test_tabs

fn tone(tab: BrowserTab) -> Text { tab.attribute(css(".outlook"), "data-tone") else "" }

test "the turning point counts the started steps, and the crossing step is named" {
  play(() => {
    crew = planned()
    crew.get_through(["Freeze"])
    wait(30m)
    crew.bo.send(crew.start("Copy"))
    wait(10m)
    tab = crew.open(crew.ann, "board")
    [time, left, sum, if_now] = words(tab, ".turning-point p") else never
    expect time == "Mon 12:10 PM" and left.starts_with("2:29:5") and tone(tab) == "calm"
    expect sum == "That's the reopening, less 50m to undo 2 started steps."
    expect if_now == "A retreat called now would end 2h 29m before reopening."
    expect words(tab, ".carrying-on p") == [
      "Step 3, “Switch”, would cross the turning point.",
      "You can work until Mon 11:20 AM and still undo everything.",
      "The work ends Mon 12:05 PM, 54m before reopening.",
    ]
  })
}

test "the turning point passes on a screen that has lost its network" {
  play(() => {
    crew = planned()
    crew.get_through(["Freeze"])
    crew.bo.send(crew.start("Copy"))
    wait(189m)
    tab = crew.open(crew.ann, "board")

    // Copy has overrun, so it's forecast to end right now, with a minute to spare.
    expect tone(tab) == "close"
      and tab.is_visible("Step 3, “Switch”, would cross the turning point.")
    tab.set_network(:offline)
    wait(70s)
    expect tone(tab) == "late" and words(tab, ".countdown")[0].starts_with("Passed 0:00:1")
    expect tab.is_visible("A retreat called now would end 1m after reopening.")
    expect tab.is_visible("Step 2, “Copy”, crossed the turning point.")
  })
}

test "a step that crosses just by starting is described as that" {
  play(() => {
    crew = planned()
    crew.get_through(["Freeze", "Copy"])
    wait(150m)
    expect words(crew.open(crew.ann, "board"), ".carrying-on p")[1..] == [
      "There's no way back in time once it starts, at about Mon 11:30 AM.",
      "The work ends Mon 1:05 PM, 6m after reopening.",
    ]
  })
}

test "times are in the reader's zone, and the countdown goes by the server's clock" {
  play(() => {
    crew = gathered()
    move_clock(1h)
    tab = open_blank_tab()
    tab.set_time_zone("Asia/Tokyo")
    tab.visit("/changeovers/{crew.id}")
    sign_in_by_form(tab, "ann", "a-password")
    expect words(tab, ".figure") == ["Mon 10:00 PM"]
    expect words(tab, ".countdown")[0].starts_with("2:59:5")
  })
}

test "a plan that can be undone to the end says so, until the team has waited too long" {
  play(() => {
    crew = planned(Details { ..merger(), reopens_at: monday(14, 0) })
    tab = crew.open(crew.ann, "board")
    expect words(tab, ".carrying-on p")[..2] == [
      "No step crosses the turning point.",
      "Even after the last step, a retreat would end 9m before reopening.",
    ]

    tab.close()
    crew.get_through(["Freeze", "Copy", "Switch", "Check"])
    wait(4h)
    later = crew.open(crew.ann, "board")
    expect tone(later) == "late"
    expect words(later, ".carrying-on p")
      == ["Every step is finished.", "The work ended Mon 9:00 AM, 4h 59m before reopening."]
  })
}

test "a retreat shows when it will end, and slips as an undo job overruns" {
  play(() => {
    crew = planned()
    crew.get_through(["Freeze", "Copy"])
    wait(3h)
    crew.lena.send(crew.retreat())
    crew.bo.send(crew.start_undo("Copy"))
    tab = crew.open(crew.ann, "board")
    expect words(tab, ".outlook p") == [
      "Mon 12:50 PM",
      "9m before reopening",
      "0 of 2 undo jobs finished.",
      "2 steps never started, and won't now.",
    ]

    tab.close()
    wait(55m)
    later = crew.open(crew.ann, "board")
    expect words(later, ".outlook p")[..2] == ["Mon 1:05 PM", "6m after reopening"]
      and tone(later) == "late"
  })
}
