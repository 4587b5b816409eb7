// Taking back a Finish that was pressed by mistake. share/examples.tests has the plan of five
// steps.
import calls { Seen }
import tasks
import server/scenarios { kill, move_clock, start, wait }
import ../share/checklist { Work }
import ../share/examples { monday, step }
import ./account { joined, signed_in }
import ./decisions
import ./main { play }
import ./scenes { Crew, planned_as, refusal, side_by_side }
import ./work

with scenarios

const too_late = "It's too late. A finish can only be taken back within 10 minutes of it."
const already_taken_back = "That finish has already been taken back."

// It's 9:10, and Ann has just pressed Finish on Freeze, which she started at 9:00.
fn finished_too_soon() -> Crew {
  crew = side_by_side()
  crew.ann.send(crew.start("Freeze"))
  wait(10m, jumps: 1)
  crew.ann.send(crew.finish("Freeze"))
  crew
}

test "the step runs on from its start, and the log keeps the finish, even after a crash" {
  play(() => {
    crew = finished_too_soon()
    was = crew.record("Freeze")
    wait(2m)
    crew.ann.send(crew.take_back("Freeze"))
    kill()
    start([])
    expect crew.record("Freeze") == Work { ..was, finished_at: none, taken_back: 1 }
    expect crew.lines()[..2].map(line => (line.at.round_down(1m), line.author, line.text)) == [
      (monday(9, 12), "Ann", "Took back the finish of “Freeze”"),
      (monday(9, 10), "Ann", "Finished “Freeze”"),
    ]
    expect refusal(crew.bo, crew.start("Files")) == "“Freeze” comes first."
  })
}

test "only a step's owner or the lead takes back its finish" {
  play(() => {
    crew = finished_too_soon()
    wait(2m)
    call = crew.take_back("Freeze")
    expect crew.bo.send(call) fails e and e.kind is :forbidden
    expect signed_in("admin").send(call) fails e and e.kind is :forbidden
    expect joined("mal").send(call) fails e and e.kind is :not_found
    crew.lena.send(call)
    expect crew.lines()[0].author == "Lena"
  })
}

test "a step that hasn't finished has nothing to take back" {
  play(() => {
    crew = finished_too_soon()
    made_up = Work { ..crew.record("Freeze"), step_id: crew.step("Mail").id }
    expect refusal(crew.ann, Server.work.take_back_finish(crew.id, Seen.of(made_up)))
      == "That hasn't been started yet."
    crew.ann.send(crew.start("Mail"))
    expect refusal(crew.ann, crew.take_back("Mail")) == "That hasn't been finished yet."
  })
}

// progress.tests has the limit to the microsecond.
test "after 10 minutes it's too late, and nothing is logged" {
  is_late = each(false, true)
  play(() => {
    crew = finished_too_soon()
    (call, lines) = (crew.take_back("Freeze"), crew.lines())
    wait(if is_late { 10m + 1s } else { 10m - 1s }, jumps: 1)
    expect refusal(crew.ann, call) == if is_late { too_late } else { "(it was accepted)" }
    expect (crew.lines() == lines) == is_late
  })
}

test "of two presses at once one is accepted, and the next finish has 10 minutes of its own" {
  play(() => {
    crew = finished_too_soon()
    wait(1m)
    (people, stale, count) = ([crew.ann, crew.lena], crew.take_back("Freeze"), crew.lines().size)
    replies = simulate(only: [], () => tasks.map_index(2, i => people[i].post_call(stale)))
    [refused] = replies.filter(reply => reply.status() != 200) else never
    expect refused.text_at("message") == already_taken_back and crew.lines().size == count + 1

    wait(4m)
    crew.ann.send(crew.finish("Freeze"))
    expect refusal(crew.lena, stale) == already_taken_back
    wait(10m - 1s, jumps: 1)
    crew.lena.send(crew.take_back("Freeze"))
  })
}

// The store's clock stands still until the machine's has caught up.
test "an old press is refused even if the new finish has the very same time" {
  play(() => {
    crew = finished_too_soon()
    (first, stale) = (crew.record("Freeze"), crew.take_back("Freeze"))
    move_clock(-30s)
    crew.ann.send(stale)
    crew.ann.send(crew.finish("Freeze"))
    expect crew.record("Freeze").finished_at == first.finished_at
    expect refusal(crew.lena, stale) == already_taken_back
  })
}

test "a finish stays once a step that waits for it has started" {
  mail_has_finished = each(false, true)
  play(() => {
    crew = finished_too_soon()
    crew.ann.send(crew.start("Mail"))
    if mail_has_finished { crew.ann.send(crew.finish("Mail")) }
    expect refusal(crew.lena, crew.take_back("Freeze"))
      == "“Mail” waits for this step and has started, so the finish can't be taken back."
  })
}

test "a finish stays after a retreat or a completion" {
  turns_back = each(true, false)
  play(() => {
    crew = side_by_side()
    crew.get_through(["Freeze", "Mail", "Files", "Shares", "Switch"])
    call = crew.take_back("Switch")
    crew.lena.send(
      if turns_back { crew.retreat() } else { Server.decisions.declare_complete(crew.id) }
    )
    expect refusal(crew.ann, call)
      == if turns_back {
        "The lead has called a retreat. If you're still at work on this step, stop now."
      } else {
        "This changeover has been declared complete."
      }
  })
}

// It's 9:50, and every step has finished.
fn past_the_turning_point() -> Crew {
  crew = planned_as(
    [step("X", "ann", 30, 10, :all_above), step("Y", "ann", 150, 10, :all_above)],
    monday(11, 0),
  )
  crew.ann.send(crew.start("X"))
  crew.lena.send(crew.go_ahead("Y"))
  wait(10m, jumps: 1)
  crew.ann.send(crew.finish("X"))
  wait(1m)
  crew.ann.send(crew.take_back("X"))
  expect crew.board().checklist.has_go_ahead
  wait(19m, jumps: 1)
  crew.ann.send(crew.finish("X"))
  crew.ann.send(crew.start("Y"))
  wait(20m, jumps: 1)
  crew.ann.send(crew.finish("Y"))
  crew
}

test "it leaves a go-ahead standing, and the changeover can't then be declared complete" {
  play(() => {
    crew = past_the_turning_point()
    crew.ann.send(crew.take_back("Y"))
    expect refusal(crew.lena, Server.decisions.declare_complete(crew.id))
      == "The steps aren't all finished yet."
  })
}
