import test_tabs { BrowserTab, css }
import server/scenarios { wait }
import ../share/checklist { Phase }
import ../share/details { Details }
import ../share/examples { merger }
import ./account { joined, signed_in }
import ./board
import ./main { play }
import ./people { id_of, invited }
import ./roles { Role }
import ./scenes { Crew, gathered, planned, refusal, side_by_side, words }
import ./log
import ./changeovers

with scenarios

test "the lead adds someone, moves them, and removes them" with test_tabs {
  play(() => {
    (crew, (cy, _)) = (gathered(), invited("Cy"))
    tab = crew.open(crew.lena, "team")
    tab.type("Person", "Cy (cy@example.com)")
    tab.type("Department", "South")
    tab.click("Add to team")
    expect tab.texts(css(".department-second li p")) == ["Bo", "Cy"]
    expect cy.send(Server.board.get(crew.id)).allowed.has(:see)

    tab.click("Options for Cy")
    expect not tab.is_visible("Make lead")
    tab.click("Move to North")
    expect tab.texts(css(".department-first li p")) == ["Ann", "Cy", "Lena"]
    tab.click("Options for Cy")
    tab.click("Remove from team")
    expect cy.send(Server.board.get(crew.id)) fails e and e.kind is :not_found
  })
}

test "neither an engineer nor another changeover's lead can change the team" with test_tabs {
  play(() => {
    (crew, (otto, otto_id)) = (gathered(), invited("Otto", :lead))
    tab = crew.open(crew.ann, "team")
    expect tab.is_visible("Bo")
      and not tab.is_visible("Add to team")
      and not tab.is_visible("Options for Bo")
    for call in [
      Server.team.place(crew.id, otto_id, :first),
      Server.team.remove(crew.id, crew.bo_id),
      Server.team.hand_over(crew.id, otto_id),
    ] {
      expect crew.ann.send(call) fails e and e.kind is :forbidden
      expect otto.send(call) fails e and e.kind is :not_found
    }
  })
}

test "the lead goes only to a teammate with the lead role, and can't be left empty" with test_tabs {
  play(() => {
    (crew, (otto, otto_id)) = (gathered(), invited("Otto", :lead))
    expect crew.lena.send(Server.team.hand_over(crew.id, otto_id)) fails e
      and e.message == "That person isn't on the team."
    expect crew.lena.send(Server.team.hand_over(crew.id, crew.ann_id)) fails e
      and e.message.contains("lead role")
    expect crew.lena.send(Server.team.remove(crew.id, crew.lena_id)) fails e
      and e.message.starts_with("Lena is the lead.")

    crew.lena.send(Server.team.place(crew.id, otto_id, :second))
    tab = crew.open(crew.lena, "team")
    tab.click("Options for Otto")
    tab.click("Make lead")
    tab.click("Hand over")
    expect otto.send(Server.board.get(crew.id)).allowed.has(:decide)
    expect not crew.board().allowed.has(:decide)
  })
}

// Nobody could then call a retreat.
test "the lead isn't handed to someone who can't sign in" {
  play(() => {
    (crew, admin, (_, otto_id)) = (gathered(), signed_in("admin"), invited("Otto", :lead))
    admin.send(Server.people.set_disabled(otto_id, true))
    _ = admin.send(Server.people.invite("Pia", "pia@example.com", :lead))
    for person_id in [otto_id, id_of(admin, "Pia")] {
      crew.lena.send(Server.team.place(crew.id, person_id, :first))
      expect refusal(crew.lena, Server.team.hand_over(crew.id, person_id))
        .contains("needs a working account")
    }
  })
}

test "the team and the notes can still change once a changeover is over" {
  play(() => {
    (crew, (cy, cy_id)) = (gathered(), invited("Cy"))
    crew.lena.send(crew.retreat())
    crew.lena.send(Server.team.place(crew.id, cy_id, :first))
    cy.send(Server.log.post(crew.id, "I'll write the review."))
    expect crew.last_line() == "I'll write the review."
    signed_in("admin").send(Server.team.remove(crew.id, cy_id))
    expect crew.last_line() == "Took Cy off the team"
  })
}

test "a lead who loses the role can't decide, and an admin can take over" {
  play(() => {
    (crew, (ida, ida_id)) = (gathered(), invited("Ida", :admin))
    signed_in("admin").send(Server.people.set_role(crew.lena_id, :engineer))
    expect not crew.board().allowed.has(:decide)
    expect ida.send(Server.board.get(crew.id)).allowed == [:see, :manage_team]
    ida.send(Server.team.place(crew.id, ida_id, :first))
    ida.send(Server.team.hand_over(crew.id, ida_id))
    expect ida.send(Server.board.get(crew.id)).allowed.has(:decide)
  })
}

// ## A lead who is demoted or disabled

fn is_warned(tab: BrowserTab) -> Bool {
  words(tab, ".alert")
    .any(it => it.contains("Nobody can call a retreat until an admin hands the lead on."))
}

test "an admin is asked before shutting out a lead, and the board warns until the lead is handed on"
    with test_tabs {
  (button, accept) = each(
    ("Make lena@example.com engineer", "Demote them"),
    ("Disable lena@example.com", "Disable them"),
  )
  play(() => {
    (mail, admin, (max, max_id)) =
      (planned(Details { ..merger(), name: "Mail" }), signed_in("admin"), invited("Max", :lead))
    mail.lena.send(Server.team.place(mail.id, max_id, :second))
    mail.get_through(["Freeze"])
    copying = Server.changeovers.create_from(mail.id, Details { ..merger(), name: "Payroll" })
    payroll = Crew { ..mail, id: mail.lena.send(copying) }
    payroll.get_through(["Freeze", "Copy", "Switch", "Check"])
    mail.lena.send(payroll.complete())
    _ = max.send(Server.changeovers.create(Details { ..merger(), name: "Phones" }))

    (mails, payrolls) = (mail.open(mail.ann, "board"), payroll.open(mail.ann, "board"))
    office = admin.open_tab("/people")
    office.click(button)
    expect words(office, "dialog p") == [
      "Lena leads “Mail”. Nobody can then call a retreat there until an admin hands the lead on.",
    ]

    office.click("Cancel")
    wait(5s)
    expect mail.board().allowed.has(:decide) and not is_warned(mails)

    office.click(button)
    office.click(accept)
    wait(5s)
    expect is_warned(mails) and not is_warned(payrolls)
    expect joined("otto").send(Server.board.lead_is_shut_out(mail.id)) fails e
      and e.kind is :not_found

    admin.send(Server.team.hand_over(mail.id, max_id))
    wait(5s)
    expect not is_warned(mails)
    max.send(mail.retreat())
  })
}

test "a retreat carries on without its lead, and the warning goes when it's over" with test_tabs {
  play(() => {
    crew = side_by_side()
    crew.get_through(["Freeze"])
    crew.lena.send(crew.retreat())
    expect refusal(crew.lena, crew.retreat())
      == "The lead has called a retreat. There's no need to call it again."
    undoing = [crew.start_undo("Freeze"), crew.finish_undo("Freeze")]
    signed_in("admin").send(Server.people.set_disabled(crew.lena_id, true))
    tab = crew.open(crew.ann, "board")
    expect words(tab, ".alert:has(b)") == [
      "Nobody can call a retreat until an admin hands the lead on. Lena is the lead, but has been disabled or has lost that role. The retreat that's under way carries on.",
    ]

    for call in undoing { crew.ann.send(call) }
    wait(5s)
    expect not is_warned(tab) and words(tab, ".phase") == ["Turned back"]
  })
}

test "in any phase, the admin is asked and the board warns just if the server would refuse its lead"
    with test_tabs {
  (phase, role) = (Phase.all[each(0..5)], each(Role.lead, Role.admin))
  action = each(
    "Make lena@example.com engineer",
    "Make lena@example.com other",
    "Disable lena@example.com",
  )
  play(() => {
    (crew, admin) = (planned(), signed_in("admin"))
    admin.send(Server.people.set_role(crew.lena_id, role))
    reach(crew, phase)
    (anns, office) = (crew.open(crew.ann, "plan"), admin.open_tab("/people"))
    office.click(action.replace("other", if role is :lead { "admin" } else { "lead" }))
    was_asked = office.count(css("dialog[open]")) > 0
    if was_asked { office.click(css("dialog button.danger")) }
    wait(5s)
    was_warned = is_warned(anns)

    is_shut_out = crew.lena.post_call(crew.retreat()).status() is 401 | 403
    expect is_shut_out == not action.ends_with("other")
    expect was_asked == (is_shut_out and not phase.is_over()) and was_warned == was_asked

    admin.send(Server.people.set_role(crew.lena_id, :lead))
    admin.send(Server.people.set_disabled(crew.lena_id, false))
    wait(5s)
    expect not is_warned(anns)
  })
}

fn reach(crew: Crew, phase: Phase) {
  match phase {
    :planning => {}
    :under_way => crew.get_through(["Freeze"])
    :retreating => for call in [crew.start("Freeze"), crew.retreat()] { crew.lena.send(call) }
    :rolled_back => crew.lena.send(crew.retreat())
    :complete => {
      crew.get_through(["Freeze", "Copy", "Switch", "Check"])
      crew.lena.send(crew.complete())
    }
  }

  expect crew.board().checklist.phase() == phase
}
