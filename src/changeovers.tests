import test_tabs { css }
import server/scenarios { anonymous, wait }
import ../share/examples { merger, monday }
import ./account { joined, signed_in }
import ./board
import ./main { play }
import ./people { invited }
import ./scenes { planned, refusal, side_by_side, turning_point, words }

with scenarios

test "a lead sets up a changeover, once its times make sense" with test_tabs {
  play(() => {
    tab = invited("Lena", :lead).0.open_tab("/")
    tab.click("New changeover")
    tab.type("Name", "One directory")
    tab.type("First department", "North")
    tab.type("Second department", "South")
    tab.type("Work starts", "2027-02-27T08:00")
    tab.type("Business reopens", "2027-02-26T06:00")
    tab.click("Create")
    expect tab.has_text(css("form"), "The reopening has to come after the start.")
    tab.type("Business reopens", "2027-03-01T06:00")
    tab.click("Create")
    expect tab.is_visible("That time has already passed.")
    tab.type("Business reopens", "2027-03-08T06:00")
    tab.click("Create")
    tab.visit("/")
    expect tab.texts(css(".changeovers h2")) == ["One directory"]
    expect tab.is_visible("North and South · led by Lena")
  })
}

test "an engineer can't set one up" with test_tabs {
  play(() => {
    ann = joined("ann")
    expect not ann.open_tab("/").is_visible("New changeover")
    expect ann.send(Server.changeovers.create(merger())) fails e and e.kind is :forbidden
  })
}

test "a changeover is listed for its team and the admins, and for nobody else" {
  play(() => {
    (lena, other_lead) = (invited("Lena", :lead).0, invited("Otto", :lead).0)
    _ = lena.send(Server.changeovers.create(merger()))
    listing = Server.changeovers.list()
    expect lena.send(listing).changeovers.map(it => it.details.reopens_at) == [monday(13, 0)]
    expect signed_in("admin").send(listing).changeovers.size == 1
    expect other_lead.send(listing).changeovers.is_empty()
    expect anonymous().send(listing) fails e and e.kind is :signed_out
  })
}

test "the lead moves the reopening, and the turning point moves with it" with test_tabs {
  play(() => {
    crew = planned()
    crew.get_through(["Freeze"])
    tab = crew.open(crew.lena, "board")
    tab.click("Name and times")
    tab.type("Business reopens", "2027-03-01T14:30")
    tab.click("Save")
    expect words(tab, ".figure") == ["Mon 2:20 PM"]
    expect crew.last_line() == "Changed the details: reopening 1h 30m later"
    anns = crew.open(crew.ann, "board")
    expect not anns.is_visible("Name and times") and not anns.is_visible("Use again")
  })
}

test "one save changes a name, a department and both times, and the log has them all"
    with test_tabs {
  play(() => {
    crew = side_by_side()
    tab = crew.open(crew.lena, "board")
    tab.click("Name and times")
    tab.type("Name", "Mail merger")
    tab.type("Second department", "West")
    tab.type("Work starts", "2027-03-01T09:45")
    tab.type("Business reopens", "2027-03-01T12:30")
    tab.click("Save")
    expect crew.last_line()
      == "Changed the details: renamed to “Mail merger”, South is now West, start 45m later, reopening 30m earlier"
    expect turning_point(tab) == "Mon 12:30 PM"
    expect words(tab, ".carrying-on p") == [
      "Mon 11:15 AM",
      "Step 3, “Files”, would cross it, with step 2, “Mail”, running until Mon 11:45 AM.",
      "The work ends Mon 12:30 PM, just in time for reopening.",
    ]
  })
}

test "a new reopening has to be ahead and comes from the lead, and work fixes the start" {
  play(() => {
    crew = planned()
    crew.get_through(["Freeze", "Copy"])
    wait(2h)
    expect refusal(crew.lena, crew.change_details(it => it.reopens_at = monday(10, 0)))
      == "That time has already passed."
    expect refusal(crew.lena, crew.change_details(it => it.starts_at = monday(12, 0)))
      .starts_with("Work has begun")

    later = crew.change_details(it => it.reopens_at = monday(13, 5))
    expect crew.ann.send(later) fails e and e.kind is :forbidden
    _ = crew.lena.send(later)
  })
}

test "an admin who uses another team's plan again joins it as its lead, if it isn't in the past" {
  play(() => {
    (crew, admin) = (planned(), signed_in("admin"))
    past = Details { ..merger(), starts_at: monday(1, 0), reopens_at: monday(2, 0) }
    expect refusal(admin, Server.changeovers.create_from(crew.id, past))
      == "That time has already passed."
    shown =
      admin.send(Server.board.get(admin.send(Server.changeovers.create_from(crew.id, merger()))))
    expect shown.team.map(teammate => teammate.name) == ["Admin", "Ann", "Bo", "Lena"]
    expect shown.allowed.has(:decide)
  })
}

test "after a retreat the record is fixed, and the plan can be used again" with test_tabs {
  play(() => {
    crew = planned()
    crew.get_through(["Freeze"])
    for call in [crew.retreat(), crew.start_undo("Freeze"), crew.finish_undo("Freeze")] {
      crew.lena.send(call)
    }

    expect refusal(crew.lena, crew.change_details(it => it.name = "Other"))
      .starts_with("This changeover is over")
    copying = Server.changeovers.create_from(crew.id, merger())
    expect crew.ann.send(copying) fails e and e.kind is :forbidden
    expect invited("Otto", :lead).0.send(copying) fails e and e.kind is :not_found

    tab = crew.open(crew.lena, "board")
    tab.click("Use again")
    tab.type("Work starts", "2027-03-06T08:00")
    tab.type("Business reopens", "2027-03-08T06:00")
    tab.click("Create")
    expect words(tab, ".plan b") == ["Freeze", "Copy", "Switch", "Check"]
    expect words(tab, ".stats dd")[3] == "Sat 11:05 AM"
    expect crew.bo.send(Server.changeovers.list()).changeovers.size == 2
    expect crew.board().checklist.phase() is :rolled_back
  })
}

test "the first screen says where each changeover stands" with test_tabs {
  play(() => {
    crew = planned()
    (tab, parts) = (crew.ann.open_tab("/"), ".phase, .when, .changeovers small")
    expect words(tab, parts) == ["Planning", "Mon, Mar 1, 9:00 AM", "0 of 4 steps finished"]
    crew.get_through(["Freeze"])
    crew.bo.send(crew.start("Copy"))
    wait(5s)
    expect words(tab, parts) == ["Under way", "Mon, Mar 1, 12:10 PM", "1 of 4 steps finished"]
    crew.lena.send(crew.retreat())
    wait(5s)
    expect words(tab, parts) == ["Retreating", "Mon, Mar 1, 1:00 PM", "0 of 2 undo jobs finished"]
  })
}

test "a changeover that's called off is listed after the rest" with test_tabs {
  play(() => {
    crew = planned()
    spare = crew.lena.send(Server.changeovers.create(Details { ..merger(), name: "Spare" }))
    tab = crew.lena.open_tab("/changeovers/{spare}")
    tab.click("Call it off")
    tab.click("Turn back")
    expect tab.is_visible("No step had started, so there was nothing to undo.")
    tab.visit("/")
    expect words(tab, ".changeovers h2") == ["One directory", "Spare"]
  })
}
