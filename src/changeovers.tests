import test_tabs { css }
import server/scenarios { anonymous }
import ../share/examples { merger, monday }
import ./account { joined, signed_in }
import ./main { play }
import ./people { invited }

with scenarios

test "a lead sets up a changeover, once its times make sense" with test_tabs {
  play(() => {
    tab = invited("Lena", :lead).0.open_tab("/")
    tab.click("New changeover")
    tab.type("Name", "One directory")
    tab.type("First department", "North")
    tab.type("Second department", "South")
    tab.type("Work starts", "2027-02-27T08:00")
    tab.type("Business reopens", "2027-02-26T06:00")
    tab.click("Create")
    expect tab.has_text(css("form"), "The reopening has to come after the start.")
    tab.type("Business reopens", "2027-03-01T06:00")
    tab.click("Create")
    expect tab.is_visible("That time has already passed.")
    tab.type("Business reopens", "2027-03-08T06:00")
    tab.click("Create")
    tab.visit("/")
    expect tab.texts(css(".changeovers h2")) == ["One directory"]
    expect tab.is_visible("North and South · led by Lena")
  })
}

test "an engineer can't set one up" with test_tabs {
  play(() => {
    ann = joined("ann")
    expect not ann.open_tab("/").is_visible("New changeover")
    expect ann.send(Server.changeovers.create(merger())) fails e and e.kind is :forbidden
  })
}

test "a changeover is listed for its team and the admins, and for nobody else" {
  play(() => {
    (lena, other_lead) = (invited("Lena", :lead).0, invited("Otto", :lead).0)
    _ = lena.send(Server.changeovers.create(merger()))
    listing = Server.changeovers.list()
    expect lena.send(listing).changeovers.map(it => it.details.reopens_at) == [monday(13, 0)]
    expect signed_in("admin").send(listing).changeovers.size == 1
    expect other_lead.send(listing).changeovers.is_empty()
    expect anonymous().send(listing) fails e and e.kind is :signed_out
  })
}
