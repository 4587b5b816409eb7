#!/usr/bin/env python3
# Max fills a server with copies and notes, and Lena's changeover still has to run to its end.
import datetime, tempfile
from built import fill, get_through, invite, log_of, planned, retreat, serving, signed_in, steps_of, take_back, two_days


def copies_then_notes(log):
    lena_id, max_id = invite(log, "lena", "lead"), invite(log, "max", "lead")
    lena, filler = signed_in("lena"), signed_in("max")
    changeover, other = planned(lena, lena_id, 40, "x" * 600), planned(lena, max_id, 1, "")
    steps = steps_of(lena, changeover)
    lena.call("work/start", id=changeover, seen=steps[0])

    large, small = planned(filler, max_id, 300, "x" * 4_000), planned(filler, max_id, 10, "x" * 4_000)
    copies = sum(
        fill(filler, "changeovers/create_from", refusals=30, id=it, details=two_days("A copy")) for it in (large, small)
    )
    notes = fill(filler, "log/post", refusals=30, id=small, note="x" * 500)

    # Just what was accepted has been saved.
    assert copies >= 10, copies
    assert len(filler.call("changeovers/list")["changeovers"]) == 3 + copies
    assert sum(line["kind"] == "note" for line in log_of(filler, small)) == notes

    lena = signed_in("lena")
    newcomer_id = invite(log, "ann", "engineer")
    lena.call("team/place", id=changeover, person_id=newcomer_id, side="first")
    was = lena.call("board/get", id=changeover)["details"]
    lena.call("changeovers/update", id=changeover, change={"was": was, "now": was | {"name": "Renamed"}})
    lena.call("work/finish", id=changeover, step_id=steps[0]["id"])
    get_through(lena, changeover, steps[1:])
    take_back(lena, changeover, steps[-1])
    retreat(lena, lena, changeover, steps)
    go_ahead_and_complete(lena, filler, max_id, other)


def go_ahead_and_complete(lead, relief, relief_id, changeover):
    was = lead.call("board/get", id=changeover)["details"]
    soon = datetime.datetime.now(datetime.timezone.utc) + datetime.timedelta(minutes=2)
    lead.call("changeovers/update", id=changeover, change={"was": was, "now": was | {"reopens_at": soon.isoformat()}})
    lead.call("team/hand_over", id=changeover, person_id=relief_id)

    board = relief.call("board/get", id=changeover)
    [only] = board["checklist"]["steps"]
    question = {"step": only, "revision": board["revision"]}
    for export, arguments in [
        ("decisions/give_go_ahead", {"seen": question}),
        ("decisions/withdraw_go_ahead", {}),
        ("decisions/give_go_ahead", {"seen": question}),
        ("work/start", {"seen": only}),
        ("work/finish", {"step_id": only["id"]}),
        ("decisions/declare_complete", {}),
    ]:
        relief.call(export, id=changeover, **arguments)


with tempfile.TemporaryDirectory() as data, serving(data, STET_MEMORY="128M") as log:
    copies_then_notes(log)
