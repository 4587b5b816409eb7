import calls { Edit, Seen }
import server/access_test { Customer }
import server/scenarios { TestClient, anonymous }
import server/two_worlds
import ../share/checklist { Work }
import ../share/details { Details }
import ../share/examples { merger, monday }
import ../share/steps { Step, StepDetails }
import ./account { joined, signed_in }
import ./main { play }
import ./people { invited }
import ./scenes { Crew, gathered, planned }
import ./changeovers
import ./team
import ./log
import ./decisions { Question }
import ./work
import ./plan

// This fails if one team can see or change what's another's, or an engineer can use what's only for
// leads. It finds each export by itself.
test "each route keeps teams apart" with scenarios {
  set_time_limit(10m)
  access_test.run(play, set_up_team, [
    :shared("/_calls/account/join"),
    :shared("/_calls/reset/*"),
    // Every lead picks from the same accounts. `refused` says who may use these routes.
    :shared("/_calls/people/*"),
    :shared_input("/_calls/team/place", "person_id"),
  ])
}

// The test above lets a `:shared` route send anything. These play a scene twice, changing only a
// secret, and fail if any route then sends an outsider something different.
test "an engineer can't tell what anyone's email address is" with scenarios {
  set_time_limit(5m)
  two_worlds.run(play, worlds => {
    (admin, (bo, _)) = (signed_in("admin"), invited("bo"))
    _ = worlds.secretly_either(
      owner: admin,
      outsiders: [bo, anonymous()],
      () => admin.post_call(Server.people.invite("Ann", "ann@example.com", :engineer)),
      () => admin.post_call(Server.people.invite("Ann", "amy@example.com", :engineer)),
    )

    _ = bo.post_call(Server.changeovers.update("unknown", Edit.of(merger(), merger())))
  })
}

test "nobody outside the team can tell what a step is" with scenarios {
  set_time_limit(5m)
  two_worlds.run(play, worlds => {
    (crew, otto) = (gathered(), invited("Otto", :lead).0)
    _ = worlds.secretly_either(
      owner: crew.ann,
      outsiders: [otto, anonymous()],
      () => crew.ann.post_call(Server.plan.add(crew.id, long_step(crew, "Drop the firewall"))),
      () => crew.ann.post_call(Server.plan.add(crew.id, long_step(crew, "Rotate the keys"))),
    )

    // Otto has learned the step's id, and guesses its title.
    guess = Step {
      id: crew.board().checklist.steps[0].id,
      details: long_step(crew, "Rotate the keys"),
    }

    pry(otto, crew, guess)
  })
}

test "nobody outside the team can tell that a note was posted, or a retreat called" with scenarios {
  set_time_limit(5m)
  is_note = each(true, false)
  two_worlds.run(play, worlds => {
    (crew, otto) = (planned(), invited("Otto", :lead).0)
    _ = otto.send(Server.changeovers.create(merger()))
    secret = if is_note { Server.log.post(crew.id, "The VPN is down.") } else { crew.retreat() }
    _ = worlds.secretly(owner: crew.lena, outsiders: [otto], () => crew.lena.post_call(secret))
    pry(otto, crew, crew.step("Freeze"))
  })
}

// Makes the calls whose arguments `two_worlds` can't find by itself.
fn pry(outsider: TestClient, crew: Crew, guess: Step) {
  _ = outsider.post_call(crew.change_seen(guess, it => it.do_minutes = 600))
  _ = outsider.post_call(Server.changeovers.update(crew.id, Edit.of(merger(), merger())))
  for call in [
    Server.plan.remove(crew.id, Seen.of(guess)),
    Server.plan.move(crew.id, guess.id, none),
    Server.team.hand_over(crew.id, crew.ann_id),
    Server.people.withdraw(crew.ann_id),
    Server.work.start(crew.id, Seen.of(guess)),
    Server.work.finish(crew.id, guess.id),
    Server.work.take_back_finish(crew.id, Seen.of(Work {
      step_id: guess.id,
      started_at: monday(9, 0),
    })),
    Server.work.start_undo(crew.id, Seen.of(guess)),
    Server.work.finish_undo(crew.id, guess.id),
    Server.decisions.give_go_ahead(crew.id, Seen.of(Question { step: guess, revision: 1 })),
    crew.complete(),
  ] {
    _ = outsider.post_call(call)
  }
}

// It's longer than the changeover, so it needs a go-ahead.
fn long_step(crew: Crew, title: Str) -> StepDetails {
  StepDetails { title, owner_id: crew.ann_id, do_minutes: 500, undo_minutes: 5 }
}

// What a lower role may use is after `except`, so that a route that's added later is refused too.
const only_for_admins = """
  /_calls/people/* except /_calls/people/list /_calls/people/invite
  """

const only_for_leads = """
  /_calls/people/* /_calls/team/* /_calls/decisions/* /_calls/changeovers/*
  except /_calls/changeovers/list
  """

// This is called for each of two teams, on one server.
fn set_up_team(name: Str) -> Customer {
  (signed_out, admin) = (joined("old-{name}"), signed_in("admin"))
  expect signed_out.post("/_calls/sign_out", "").status() == 204
  (lena, lena_id) = invited("lena-{name}", :lead)
  (ann, ann_id) = invited("ann-{name}")
  (bo, bo_id) = invited("bo-{name}", :lead)
  id = lena.send(Server.changeovers.create(Details { ..merger(), name }))
  use_every_route(Crew { id, lena, ann, bo, lena_id, ann_id, bo_id }, name)
  Customer {
    people: [copy lena, copy ann],
    staff: [copy admin],  // They may see every team's changeovers.
    staff_only: ["/_calls/people/set_role"],
    refused: [
      (signed_out, "/_calls/account/my_name"),
      (lena, only_for_admins),
      (ann, only_for_leads),
    ],
    leavers: [(bo, admin.new_call(Server.people.set_disabled(bo_id, true)))],
  }
}

// The test can't find these requests by itself, since most depend on the one before.
fn use_every_route(crew: Crew, name: Str) {
  Crew { id, lena, bo, .. } = crew
  lena.send(Server.team.place(id, crew.ann_id, :first))
  lena.send(Server.team.place(id, crew.bo_id, :second))
  lena.send(Server.team.hand_over(id, crew.bo_id))
  bo.send(Server.team.hand_over(id, crew.lena_id))
  lena.send(Server.log.post(id, "A note from {name}"))
  for title in ["Spare", name] { lena.send(Server.plan.add(id, long_step(crew, title))) }
  _ = lena.send(crew.change("Spare", it => it.do_minutes = 600))
  lena.send(Server.plan.move(id, crew.step("Spare").id, none))
  lena.send(crew.remove("Spare"))

  // These attempts have time for the step. The second is left for the test to declare complete.
  roomy = Details { ..crew.board().details, reopens_at: monday(23, 0) }
  for turns_back in [true, false] {
    attempt = Crew { ..crew, id: lena.send(Server.changeovers.create_from(id, roomy)) }
    attempt.get_through([name])
    lena.send(attempt.take_back(name))
    lena.send(attempt.finish(name))
    if turns_back {
      for call in [attempt.retreat(), attempt.start_undo(name), attempt.finish_undo(name)] {
        lena.send(call)
      }
    }
  }

  // These stay in the plan, so that the test can send their choices again.
  for title in ["Second", "Third"] { lena.send(Server.plan.add(id, long_step(crew, title))) }
  for waits_for in [:no_step, crew.choosing([name, "Second"])] {
    lena.send(Server.plan.add(id, StepDetails { ..long_step(crew, "Extra"), waits_for }))
    _ = lena.send(crew.change("Third", it => it.waits_for = waits_for))
  }

  // This only works once, so Ann is only tried on it if it comes last.
  lena.send(crew.go_ahead(name))
}
