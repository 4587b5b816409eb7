// Taking back a Finish that was pressed by mistake. share/examples.tests has the plan of five
// steps.
import calls { Seen }
import tasks
import test_tabs { BrowserTab, css }
import server/scenarios { becomes_true, kill, move_clock, start, wait }
import ../share/checklist { Work }
import ../share/examples { monday, reopening_at, step }
import ./account { joined, signed_in }
import ./main { play }
import ./scenes { Crew, end_of_work, planned_as, refusal, side_by_side, turning_point, words }
import ./work

with scenarios

const too_late = "It's too late. A finish can only be taken back within 10 minutes of it."
const already_taken_back = "That finish has already been taken back."

// It's 9:10, and Ann has just pressed Finish on Freeze, which she started at 9:00.
fn finished_too_soon() -> Crew {
  crew = side_by_side()
  crew.ann.send(crew.start("Freeze"))
  wait(10m, jumps: 1)
  crew.ann.send(crew.finish("Freeze"))
  crew
}

test "the step runs on from its start, and the log keeps the finish, even after a crash" {
  play(() => {
    crew = finished_too_soon()
    was = crew.record("Freeze")
    wait(2m)
    crew.ann.send(crew.take_back("Freeze"))
    kill()
    start([])
    expect crew.record("Freeze") == Work { ..was, finished_at: none, taken_back: 1 }
    expect crew.lines()[..2].map(line => (line.at.round_down(1m), line.author, line.text)) == [
      (monday(9, 12), "Ann", "Took back the finish of “Freeze”"),
      (monday(9, 10), "Ann", "Finished “Freeze”"),
    ]
    expect refusal(crew.bo, crew.start("Files")) == "“Freeze” comes first."
  })
}

test "only a step's owner or the lead takes back its finish" {
  play(() => {
    crew = finished_too_soon()
    wait(2m)
    call = crew.take_back("Freeze")
    expect crew.bo.send(call) fails e and e.kind is :forbidden
    expect signed_in("admin").send(call) fails e and e.kind is :forbidden
    expect joined("mal").send(call) fails e and e.kind is :not_found
    crew.lena.send(call)
    expect crew.lines()[0].author == "Lena"
  })
}

test "a step that hasn't finished has nothing to take back" {
  play(() => {
    crew = finished_too_soon()
    made_up = Work { ..crew.record("Freeze"), step_id: crew.step("Mail").id }
    expect refusal(crew.ann, Server.work.take_back_finish(crew.id, Seen.of(made_up)))
      == "That hasn't been started yet."
    crew.ann.send(crew.start("Mail"))
    expect refusal(crew.ann, crew.take_back("Mail")) == "That hasn't been finished yet."
  })
}

// progress.tests has the limit to the microsecond.
test "after 10 minutes it's too late, and nothing is logged" {
  is_late = each(false, true)
  play(() => {
    crew = finished_too_soon()
    (call, lines) = (crew.take_back("Freeze"), crew.lines())
    wait(if is_late { 10m + 1s } else { 10m - 1s }, jumps: 1)
    expect refusal(crew.ann, call) == if is_late { too_late } else { "(it was accepted)" }
    expect (crew.lines() == lines) == is_late
  })
}

test "of two presses at once one is accepted, and the next finish has 10 minutes of its own" {
  play(() => {
    crew = finished_too_soon()
    wait(1m)
    (people, stale, count) = ([crew.ann, crew.lena], crew.take_back("Freeze"), crew.lines().size)
    replies = simulate(only: [], () => tasks.map_index(2, i => people[i].post_call(stale)))
    [refused] = replies.filter(reply => reply.status() != 200) else never
    expect refused.text_at("message") == already_taken_back and crew.lines().size == count + 1

    wait(4m)
    crew.ann.send(crew.finish("Freeze"))
    expect refusal(crew.lena, stale) == already_taken_back
    wait(10m - 1s, jumps: 1)
    crew.lena.send(crew.take_back("Freeze"))
  })
}

// The store's clock stands still until the machine's has caught up.
test "an old press is refused even if the new finish has the very same time" {
  play(() => {
    crew = finished_too_soon()
    (first, stale) = (crew.record("Freeze"), crew.take_back("Freeze"))
    move_clock(-30s)
    crew.ann.send(stale)
    crew.ann.send(crew.finish("Freeze"))
    expect crew.record("Freeze").finished_at == first.finished_at
    expect refusal(crew.lena, stale) == already_taken_back
  })
}

test "a finish stays once a step that waits for it has started" {
  mail_has_finished = each(false, true)
  play(() => {
    crew = finished_too_soon()
    crew.ann.send(crew.start("Mail"))
    if mail_has_finished { crew.ann.send(crew.finish("Mail")) }
    expect refusal(crew.lena, crew.take_back("Freeze"))
      == "“Mail” waits for this step and has started, so the finish can't be taken back."
  })
}

test "a finish stays after a retreat or a completion" {
  turns_back = each(true, false)
  play(() => {
    crew = side_by_side()
    crew.get_through(["Freeze", "Mail", "Files", "Shares", "Switch"])
    call = crew.take_back("Switch")
    crew.lena.send(if turns_back { crew.retreat() } else { crew.complete() })
    expect refusal(crew.ann, call)
      == if turns_back {
        "The lead has called a retreat. If you're still at work on this step, stop now."
      } else {
        "This changeover has been declared complete."
      }
  })
}

// It's 9:50, and every step has finished.
fn past_the_turning_point() -> Crew {
  crew =
    planned_as([step("X", "ann", 30, 10), step("Y", "ann", 150, 10)], reopening_at(monday(11, 0)))
  crew.ann.send(crew.start("X"))
  crew.lena.send(crew.go_ahead("Y"))
  wait(10m, jumps: 1)
  crew.ann.send(crew.finish("X"))
  wait(1m)
  crew.ann.send(crew.take_back("X"))
  expect crew.board().checklist.has_go_ahead
  wait(19m, jumps: 1)
  crew.ann.send(crew.finish("X"))
  crew.ann.send(crew.start("Y"))
  wait(20m, jumps: 1)
  crew.ann.send(crew.finish("Y"))
  crew
}

test "it leaves a go-ahead standing, and the changeover can't then be declared complete" {
  play(() => {
    crew = past_the_turning_point()
    crew.ann.send(crew.take_back("Y"))
    expect refusal(crew.lena, crew.complete()) == "The steps aren't all finished yet."
  })
}

// ## Through the page

const button = "Not finished yet"

fn offered(tab: BrowserTab) -> List<Text> { words(tab, ".just-finished :is(b, .when)") }

fn outlook(tab: BrowserTab) -> List<Text> { [turning_point(tab), end_of_work(tab)] }

test "a press puts the step back to running on every screen, and it's finished again as usual"
    with test_tabs {
  play(() => {
    crew = finished_too_soon()
    (anns, bos, plan) =
      (crew.open(crew.ann, "board"), crew.open(crew.bo, "board"), crew.open(crew.lena, "plan"))
    expect outlook(bos) == ["Mon 12:50 PM", "The work ends Mon 11:25 AM"]
    expect offered(anns) == ["Freeze", "Finished Mon 9:10 AM"] and plan.is_visible("Finished")
    wait(2m)
    anns.click(button)
    expect becomes_true(5s, () => plan.is_visible("Running") and not plan.is_visible("Finished"))
    for tab in [anns, bos] {
      expect words(tab, ".job h2, .job h3") == ["Running now · 1 of 5", "Freeze"]
      expect words(tab, ".timing")[0].starts_with("Started Mon 9:00 AM · due in 0:1")
      expect outlook(tab) == ["Mon 12:50 PM", "The work ends Mon 11:45 AM"]
      expect offered(tab).is_empty()
    }

    for tab in [anns, bos, plan] { tab.close() }
    wait(18m, jumps: 1)
    later = crew.open(crew.ann, "board")
    later.click("Finish")
    expect offered(later) == ["Freeze", "Finished Mon 9:30 AM"]
    expect words(later, ".timeline li time")[0] == "Mon 9:00 AM – 9:30 AM"
    expect words(crew.open(crew.bo, "log"), "td.log-text")[..3]
      == ["Finished “Freeze”", "Took back the finish of “Freeze”", "Finished “Freeze”"]
  })
}

test "the owner and the lead have the button, until it leaves by itself" with test_tabs {
  play(() => {
    crew = finished_too_soon()
    tabs = [crew.ann, crew.lena, crew.bo, signed_in("admin")].map(it => crew.open(it, "board"))
    expect tabs.map(tab => tab.is_visible(button)) == [true, true, false, false]
    for tab in tabs[1..] { tab.close() }
    wait(10m - 2s)
    expect tabs[0].is_visible(button)
    wait(3s)
    expect not tabs[0].is_visible("Just finished")
  })
}

test "a press from a screen that shows an earlier finish is refused, and says why" with test_tabs {
  play(() => {
    crew = finished_too_soon()
    tab = crew.open(crew.lena, "board")
    tab.set_network(:offline)
    crew.ann.send(crew.take_back("Freeze"))
    wait(5m)
    crew.ann.send(crew.finish("Freeze"))
    expect offered(tab) == ["Freeze", "Finished Mon 9:10 AM"]
    tab.click(button)
    tab.set_network(:ok)
    expect becomes_true(30s, () => tab.has_text(css("body"), already_taken_back))
    expect becomes_true(30s, () => offered(tab) == ["Freeze", "Finished Mon 9:15 AM"])
    expect crew.last_line() == "Finished “Freeze”"
  })
}

test "a finish is taken back once, with no complaint, whatever the network does" with test_tabs {
  play(() => {
    crew = finished_too_soon()
    tab = crew.open(crew.ann, "board")
    tab.set_network(each(:lost_request(1), :lost_reply(1), :repeat(5s)))
    tab.click(button)
    wait(45s)
    expect crew.record("Freeze").taken_back == 1
    expect tab.is_visible("Finish") and not tab.has_text(css("body"), "already")
  })
}

test "each finish has its own button, which is off once a step has followed it" with test_tabs {
  play(() => {
    crew = finished_too_soon()
    crew.get_through(["Files", "Mail"])
    tab = crew.open(crew.lena, "board")
    expect offered(tab) == [
      "Freeze",
      "Finished Mon 9:10 AM · “Mail” waits for it and has started, so that can't be taken back.",
      "Files",
      "Finished Mon 9:10 AM",
      "Mail",
      "Finished Mon 9:10 AM",
    ]
    expect tab.is_disabled(css("li[aria-label=Freeze] button"))
    tab.click(css("li[aria-label=Mail] button"))
    expect words(tab, ".job h3, .job button") == ["Mail", "Finish", "Shares", "Start"]
    expect words(tab, ".just-finished b") == ["Freeze", "Files"]
  })
}

test "there's no button in a retreat, for a step or for an undo job" with test_tabs {
  play(() => {
    crew = finished_too_soon()
    crew.get_through(["Files"])
    for call in [crew.retreat(), crew.start_undo("Files"), crew.finish_undo("Files")] {
      crew.lena.send(call)
      expect not crew.open(crew.lena, "board").is_visible(button)
    }
  })
}

test "the button stays when every step has finished, and a press takes away Declare it complete"
    with test_tabs {
  play(() => {
    crew = past_the_turning_point()
    wait(2m)
    (anns, lenas) = (crew.open(crew.ann, "board"), crew.open(crew.lena, "board"))
    expect lenas.is_visible("Declare it complete")
    expect offered(anns) == ["Y", "Finished Mon 9:50 AM"]
    anns.click(button)
    expect becomes_true(5s, () => not lenas.is_visible("Declare it complete"))
    expect outlook(lenas)[1] == "The work ends Mon 12:00 PM"
  })
}

// Long's 120 minutes and both steps' 70 to undo don't fit in the three hours.
test "if a step started that only fitted because of the finish, the board says that it crosses"
    with test_tabs {
  play(() => {
    crew = planned_as(
      [step("Long", "ann", 120, 50), step("Short", "bo", 10, 20, waits_for: :no_step)],
      reopening_at(monday(12, 0)),
    )
    crew.get_through(["Long"])
    crew.bo.send(crew.start("Short"))
    crew.ann.send(crew.take_back("Long"))
    expect words(crew.open(crew.lena, "board"), ".verdict")
      == ["Step 2, “Short”, would cross it, with step 1, “Long”, running until Mon 11:00 AM."]
  })
}
