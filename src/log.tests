import test_tabs { css }
import server/scenarios { wait }
import ../share/examples { merger }
import ./changeovers
import ./account { joined, signed_in }
import ./main { play }
import ./scenes { gathered, words }
import ./team

with scenarios

test "the log shows who did what and when, newest first" with test_tabs {
  play(() => {
    crew = gathered()
    wait(20m)
    tab = crew.open(crew.ann, "log")
    tab.type("Note", "The backups are verified.")
    tab.click("Post")
    expect words(tab, "td.log-text") == [
      "The backups are verified.",
      "Put Bo on the team, for South",
      "Put Ann on the team, for North",
      "Set up the changeover",
    ]
    expect words(tab, "td time")[..2] == ["Mon, Mar 1, 9:20 AM", "Mon, Mar 1, 9:00 AM"]
    expect tab.texts(css("tbody tr"))[0].contains("Ann")
  })
}

test "only the team posts notes, and a stranger can't read them" {
  play(() => {
    (crew, admin, stranger) = (gathered(), signed_in("admin"), joined("mal"))
    expect admin.send(Server.log.page(crew.id, none)).lines.size == 3
    expect admin.send(Server.log.post(crew.id, "Hi")) fails e and e.kind is :forbidden
    expect stranger.send(Server.log.post(crew.id, "Hi")) fails e and e.kind is :not_found
    expect stranger.send(Server.log.page(crew.id, none)) fails e and e.kind is :not_found
  })
}

test "the board shows the latest note, whatever has been logged since" with test_tabs {
  play(() => {
    crew = gathered()
    tab = crew.open(crew.lena, "board")
    expect words(tab, ".latest-note").is_empty()
    crew.ann.send(Server.log.post(crew.id, "I'm on site."))
    crew.bo.send(Server.log.post(crew.id, "The VPN is down."))
    crew.lena.send(Server.team.place(crew.id, crew.bo_id, :first))
    wait(5s)
    expect words(tab, ".latest-note") == ["The VPN is down. — Bo, Mon 9:00 AM"]
  })
}

// Setting up the team took three lines.
test "a long log is read a thousand lines at a time, with none missed or repeated" with test_tabs {
  set_time_limit(5m)
  play(() => {
    crew = gathered()
    for i in 0..997 { crew.ann.send(Server.log.post(crew.id, "Note {i}")) }
    expect crew.ann.send(Server.log.page(crew.id, none)).older is none

    crew.lena.send(crew.retreat())
    newest = crew.ann.send(Server.log.page(crew.id, none))
    expect newest.lines.size == 1_000 and newest.lines[999].text == "Put Ann on the team, for North"
    expect crew.ann.send(Server.log.latest_note(crew.id))?.text == "Note 996"

    tab = crew.open(crew.ann, "log")
    tab.click("Older lines")
    expect words(tab, "td.log-text") == ["Set up the changeover"] and tab.is_disabled("Older lines")
    tab.click("Newest lines")
    expect words(tab, "td.log-text")[0] == "Called the changeover off"
  })
}

test "a page of the log never runs over into another changeover's" {
  play(() => {
    crew = gathered()
    later_id = crew.lena.send(Server.changeovers.create(merger()))
    (last, first) = ("\u{10ffff}", "")
    expect crew.ann.send(Server.log.page(crew.id, last)).lines == crew.lines()
    expect crew.lena.send(Server.log.page(later_id, last)).lines.size == 1
    expect crew.lena.send(Server.log.page(later_id, first)).lines.is_empty()
  })
}
