import test_tabs { BrowserTab, css }
import server/scenarios { TestClient, anonymous, checkpoint }
import ./account { mailed_code, signed_in }
import ./board
import ./main { play }
import ./people
import ./reset
import ./roles { Role }
import ./scenes { Crew, refusal, side_by_side, words }
import ./team

// Returns someone whom the admin has invited, and their account's id.
pub fn invited(name: Str, role: Role = :engineer) -> (TestClient, Text) {
  (admin, since) = (signed_in("admin"), checkpoint())
  _ = admin.send(Server.people.invite(name, "{name.lower_ascii()}@example.com", role))
  anonymous().send(Server.reset.set_password(mailed_code(name, since), "a-password"))
  (signed_in(name), id_of(admin, name))
}

pub fn id_of(staff: TestClient, name: Str) -> Text {
  everyone = staff.send(Server.people.list())
  copy (everyone.first_where(it => it.email == "{name.lower_ascii()}@example.com")
    else panic("not listed")).id
}

test "an admin invites someone as a lead, demotes them, and disables them"
    with scenarios, test_tabs {
  play(() => {
    (office, since) = (signed_in("admin").open_tab("/account"), checkpoint())
    office.click("People")
    office.type("Their name", "ann")
    office.type("Their email", "ann@example.com")
    office.type("Their role", "lead")
    office.click("Invite")
    anonymous().send(Server.reset.set_password(mailed_code("ann", since), "a-password"))

    ann = signed_in("ann")
    expect ann.send(Server.people.list()).size == 2
    office.click("Make ann@example.com engineer")
    expect ann.send(Server.people.list()) fails e and e.kind is :forbidden
    office.click("Disable ann@example.com")
    expect ann.send(Server.people.list()) fails e and e.kind is :signed_out
  })
}

test "a lead can't give a role, or change their equals or an admin" with scenarios {
  play(() => {
    ((ann, _), _) = (invited("ann", :lead), invited("bo", :lead))
    inviting = Server.people.invite("cy", "cy@example.com", :lead)
    expect ann.send(inviting) fails e and e.kind is :forbidden
    for person in ann.send(Server.people.list()) {
      expect ann.send(Server.people.set_disabled(person.id, true)) fails e and e.kind is :forbidden
    }
  })
}

test "an admin can disable another, even the first, but not themselves" with scenarios {
  play(() => {
    ((ann, ann_id), first) = (invited("ann", :admin), signed_in("admin"))
    ann.send(Server.people.set_disabled(id_of(ann, "admin"), true))
    expect first.send(Server.people.list()) fails e and e.kind is :signed_out
    expect ann.send(Server.people.set_disabled(ann_id, true)) fails e and e.kind is :forbidden
  })
}

test "an admin is told that they may change everyone else, and a lead nobody" with scenarios {
  play(() => {
    ((ida, _), (max, _), _) = (invited("Ida", :admin), invited("Max", :lead), invited("Ann"))
    changeable = ida.send(Server.people.list()).filter(it => it.may_change)
    expect changeable.map(it => it.name).sorted() == ["Admin", "Ann", "Max"]
    expect not max.send(Server.people.list()).any(it => it.may_change)
  })
}

test "a lead can't lock out another team's engineer, or let back in one whom an admin disabled"
    with scenarios {
  play(() => {
    ((max, _), (ann, ann_id), (_, bo_id)) = (invited("Max", :lead), invited("Ann"), invited("Bo"))
    expect max.send(Server.people.set_disabled(ann_id, true)) fails e and e.kind is :forbidden
    expect ann.send(Server.account.my_name()) == "Ann"

    signed_in("admin").send(Server.people.set_disabled(bo_id, true))
    expect max.send(Server.people.set_disabled(bo_id, false)) fails e and e.kind is :forbidden
    expect anonymous().post_call(Server.account.sign_in("bo@example.com", "a-password")).status()
      == 403
  })
}

// An invitee who is deleted and invited again gets a new account, so this goes by their address.
test "whatever a lead does to an account, it stays as disabled or enabled as it was"
    with scenarios {
  (has_accepted, is_disabled, attempt) = (each(true, false), each(true, false), each(0..4))
  play(() => {
    (admin, (max, _)) = (signed_in("admin"), invited("Max", :lead))
    inviting = Server.people.invite("Bo", "bo@example.com", :engineer)
    if has_accepted { _ = invited("Bo") } else { _ = admin.send(inviting) }
    bo_id = id_of(admin, "Bo")
    admin.send(Server.people.set_disabled(bo_id, is_disabled))

    _ = match attempt {
      0 => max.post_call(Server.people.set_disabled(bo_id, not is_disabled))
      1 => max.post_call(Server.people.set_role(bo_id, :engineer))
      2 => max.post_call(Server.people.withdraw(bo_id))
      else => max.post_call(inviting)
    }

    _ = max.post_call(inviting)
    bo = admin.send(Server.people.list()).first_where(it => it.email == "bo@example.com") else never
    expect bo.is_disabled == is_disabled
  })
}

test "a lead is offered invitations, and only an admin is offered Delete, Disable and Enable"
    with scenarios, test_tabs {
  play(() => {
    (admin, (max, _), _, (_, bo_id)) =
      (signed_in("admin"), invited("Max", :lead), invited("Ann"), invited("Bo"))
    for name in ["cy", "di"] {
      _ = max.send(Server.people.invite(name, "{name}@example.com", :engineer))
    }

    for id in [bo_id, id_of(admin, "di")] { admin.send(Server.people.set_disabled(id, true)) }

    maxs = max.open_tab("/people")
    expect maxs.texts(css("main button")) == ["Invite"]
    expect maxs.is_visible("engineer, invited") and maxs.is_visible("engineer, disabled")

    office = admin.open_tab("/people")
    expect office.is_visible("Disable ann@example.com")
      and office.is_visible("Delete cy@example.com")
    office.click("Delete di@example.com")
    office.click("Enable bo@example.com")
    expect signed_in("Bo").send(Server.account.my_name()) == "Bo"
  })
}

// ## Another team's invitation

// Lena has invited Cy, put him on her team and given him that step. This also returns his id.
fn with_cy_invited(title: Str) -> (Crew, Text) {
  crew = side_by_side()
  _ = crew.lena.send(Server.people.invite("Cy", "cy@example.com", :engineer))
  cy_id = id_of(crew.lena, "Cy")
  crew.lena.send(Server.team.place(crew.id, cy_id, :second))
  _ = crew.lena.send(crew.change(title, it => it.owner_id = cy_id))
  (crew, cy_id)
}

fn invite_by_form(tab: BrowserTab, name: Str, email: Str) {
  tab.type("Their name", name)
  tab.type("Their email", email)
  tab.click("Invite")
}

fn team_names(crew: Crew) -> List<Text> { crew.board().team.map(teammate => teammate.name) }

test "a lead who invites someone again sends a new link, and can't rename or delete them"
    with scenarios, test_tabs {
  play(() => {
    ((crew, cy_id), (max, _)) = (with_cy_invited("Shares"), invited("Max", :lead))
    (maxs, since) = (max.open_tab("/people"), checkpoint())
    invite_by_form(maxs, "Zed", "cy@example.com")
    expect team_names(crew) == ["Ann", "Bo", "Cy", "Lena"]
    expect maxs.has_text(css("main ul"), "Cy (cy@example.com)")
    expect words(maxs, "form [role=status]") == [
      "Cy had already been invited, so they've been sent a new link and keep that name. Only an admin can change it.",
    ]

    for lead in [max, crew.lena] {
      expect words(lead.open_tab("/people"), "main button") == ["Invite"]
      expect lead.send(Server.people.withdraw(cy_id)) fails e and e.kind is :forbidden
    }

    anonymous().send(Server.reset.set_password(mailed_code("Cy", since), "a-password"))
    expect signed_in("Cy").send(Server.board.get(crew.id)).recordable_ids
      == [crew.step("Shares").id]

    invite_by_form(maxs, "Di", "di@example.com")
    expect maxs.has_text(css("main ul"), "Di (di@example.com)")
    expect not maxs.has_text(css("form"), "already been invited")
  })
}

test "an admin can rename someone by inviting them again, and delete the invitation"
    with scenarios, test_tabs {
  play(() => {
    ((crew, _), office) = (with_cy_invited("Shares"), signed_in("admin").open_tab("/people"))
    invite_by_form(office, "Cyrus", "cy@example.com")
    expect team_names(crew) == ["Ann", "Bo", "Cyrus", "Lena"]
    expect not office.has_text(css("form"), "already been invited")
    office.click("Delete cy@example.com")
    expect team_names(crew) == ["Ann", "Bo", "Deleted account", "Lena"]
  })
}

test "someone whose invitation was deleted keeps their step and their department"
    with scenarios, test_tabs {
  play(() => {
    (crew, cy_id) = with_cy_invited("Files")
    crew.get_through(["Freeze"])
    crew.lena.send(crew.start("Files"))
    signed_in("admin").send(Server.people.withdraw(cy_id))
    expect refusal(crew.lena, Server.team.place(crew.id, cy_id, :first))
      == "That person no longer has an account."
    crew.lena.send(crew.retreat())
    expect words(crew.open(crew.ann, "board"), ".job .alert")
      == ["“Files” was running when the retreat was called. Deleted account has to stop it now."]
    expect refusal(crew.lena, Server.team.remove(crew.id, cy_id))
      == "Deleted account owns “Files”, and a step's owner stays on the team."
  })
}
