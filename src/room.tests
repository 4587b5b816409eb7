// test/nearly_full.py and test/parallel_floods.py fill the built server, and work has to carry on.
import calls { Seen }
import test_tabs { css }
import server/scenarios
import ../share/examples { merger }
import ./changeovers
import ./log
import ./main { play }
import ./plan
import ./scenes { planned, refusal }

const mb = 1_000_000

fn has_room(used: Int, bytes: Size, largest_plan: Size) -> Bool {
  var meter = Meter()
  meter.let_in(Reading { limit: 100 * mb, used, metered: 0 }, bytes, largest_plan) succeeds
}

test "half of the memory is kept, or more for a large plan" {
  expect has_room(49 * mb, 996_000, 0) and not has_room(49 * mb, 996_001, 0)
  expect has_room(4 * mb, 996_000, 10 * mb) and not has_room(4 * mb, 996_001, 10 * mb)
}

test "requests that all found the same room free don't each get it" {
  var meter = Meter { total: 7 * mb }
  shared = Reading { limit: 100 * mb, used: 40 * mb, metered: 7 * mb }
  for _ in 0..3 { meter.let_in(shared, 3 * mb, 0) }
  expect meter.let_in(shared, 3 * mb, 0) fails _
}

test "a site that's nearly full refuses all that would grow, and saves nothing of it"
    with scenarios {
  play(() => {
    crew = planned()
    (before, lines, step) = (crew.board(), crew.lines(), crew.step("Freeze"))
    runtime.simulate_memory_shortage(true)
    for reply in [
      crew.lena.post_call(Server.changeovers.create(merger())),
      crew.lena.post_call(Server.changeovers.create_from(crew.id, merger())),
      crew.lena.post_call(Server.log.post(crew.id, "Hello")),
      crew.lena.post_call(Server.plan.add(crew.id, step.details)),
      crew.lena.post_call(crew.change_seen(step, it => it.do_minutes = 31)),
      crew.lena.post_call(crew.change_seen(step, _ => {})),
      crew.lena.post_call(Server.plan.remove(crew.id, Seen.of(step))),
      crew.lena.post_call(Server.plan.move(crew.id, step.id, none)),
    ] {
      expect reply.status() == 403 and reply.text_at("message") == nearly_full
    }

    expect crew.board() == before and crew.lines() == lines
    expect crew.lena.send(Server.changeovers.list()).changeovers.size == 1
  })
}

type Part = do_minutes | undo_minutes | title | owner | how_to_do | how_to_undo | waits_for

fn change_parts(edit details: StepDetails, parts: [Part], owner_id: Str) {
  for part in parts {
    match part {
      :do_minutes => details.do_minutes = 7
      :undo_minutes => details.undo_minutes = 120
      :title => details.title = "Other"
      :owner => details.owner_id = owner_id
      :how_to_do => details.how_to_do = "Lock it."
      :how_to_undo => details.how_to_undo = "Unlock it."
      :waits_for => details.waits_for = :no_step
    }
  }
}

// A scene's shortage is so deep that the store refuses work too, so it's test/correcting_minutes.py
// that has the corrections.
test "once work has begun, a nearly full site still refuses a save of anything but new minutes"
    with scenarios {
  (title, is_retreat) = (each("Freeze", "Switch"), each(true, false))
  play(() => {
    crew = planned()
    crew.ann.send(crew.start("Freeze"))
    if is_retreat { crew.lena.send(crew.retreat()) }
    (before, step) = (crew.board(), crew.step(title))
    runtime.simulate_memory_shortage(true)
    for picks in 0..(1 << Part.all.size) {
      parts = Part.all.filter(part => (picks >> Int(part)) % 2 == 1)
      if picks > 0 and parts.all(part => part is :do_minutes | :undo_minutes) { continue }
      change = crew.change_seen(step, it => change_parts(edit it, parts, crew.bo_id))
      expect refusal(crew.lena, change) == nearly_full
    }

    expect crew.board() == before
  })
}

test "a note that's refused for room says why, and can be posted once there's more"
    with scenarios, test_tabs {
  play(() => {
    crew = planned()
    tab = crew.open(crew.ann, "log")
    runtime.simulate_memory_shortage(true)
    tab.type("Note", "The VPN is down.")
    tab.click("Post")
    expect tab.has_text(css("form"), "This site is nearly full")
    expect tab.has_text(css("form"), "Whoever runs it has to give it more memory.")

    runtime.simulate_memory_shortage(false)
    tab.click("Post")
    expect crew.last_line() == "The VPN is down."
  })
}

// For the tests of the store's rules.
pub fn plenty() -> Reading { Reading { limit: 1_000 * mb, used: 0, metered: 0 } }
