#!/usr/bin/env python3
# Max fills a server in each way that he can, and Lena's changeover still has to run to its end.
import datetime, tempfile
from built import (
    add_steps, fill, get_through, in_parallel, invite, log_of, serving, signed_in, steps_of, summary_of, take_back,
    two_days, undo, update,
)


def plan(lead, owner_id, count, instructions):
    changeover = lead.call("changeovers/create", details=two_days(f"{count} steps"))
    lead.call("team/place", id=changeover, person_id=owner_id, side="second")
    add_steps(lead, changeover, owner_id, count, instructions)
    return changeover


def copies_then_notes(log):
    lena_id, max_id = invite(log, "lena", "lead"), invite(log, "max", "lead")
    lena, filler = signed_in("lena"), signed_in("max")
    changeover, other = plan(lena, lena_id, 40, "x" * 600), plan(lena, max_id, 1, "")
    steps = steps_of(lena, changeover)
    lena.call("work/start", id=changeover, seen=steps[0])

    large, small = plan(filler, max_id, 300, "x" * 4_000), plan(filler, max_id, 10, "x" * 4_000)
    copies = sum(
        fill(filler, "changeovers/create_from", refusals=30, id=it, details=two_days("A copy")) for it in (large, small)
    )
    notes = fill(filler, "log/post", refusals=30, id=small, note="x" * 500)

    # Just what was accepted has been saved.
    assert copies >= 10, copies
    assert len(filler.call("changeovers/list")["changeovers"]) == 3 + copies
    assert sum(line["kind"] == "note" for line in log_of(filler, small)) == notes

    lena = signed_in("lena")
    newcomer_id = invite(log, "ann", "engineer")
    lena.call("team/place", id=changeover, person_id=newcomer_id, side="first")
    was = lena.call("board/get", id=changeover)["details"]
    lena.call("changeovers/update", id=changeover, change={"was": was, "now": was | {"name": "Renamed"}})
    lena.call("work/finish", id=changeover, step_id=steps[0]["id"])
    get_through(lena, changeover, steps[1:])
    take_back(lena, changeover, steps[-1])
    retreat(lena, lena, changeover, steps)
    go_ahead_and_complete(lena, filler, max_id, other)


def go_ahead_and_complete(lead, relief, relief_id, changeover):
    was = lead.call("board/get", id=changeover)["details"]
    soon = datetime.datetime.now(datetime.timezone.utc) + datetime.timedelta(minutes=2)
    lead.call("changeovers/update", id=changeover, change={"was": was, "now": was | {"reopens_at": soon.isoformat()}})
    lead.call("team/hand_over", id=changeover, person_id=relief_id)

    board = relief.call("board/get", id=changeover)
    [only] = board["checklist"]["steps"]
    question = {"step": only, "revision": board["revision"]}
    for export, arguments in [
        ("decisions/give_go_ahead", {"seen": question}),
        ("decisions/withdraw_go_ahead", {}),
        ("decisions/give_go_ahead", {"seen": question}),
        ("work/start", {"seen": only}),
        ("work/finish", {"step_id": only["id"]}),
        ("decisions/declare_complete", {}),
    ]:
        relief.call(export, id=changeover, **arguments)


def retreat(lead, owner, changeover, started):
    lead.call("decisions/call_retreat", id=changeover)
    undo(owner, changeover, started)
    summary = summary_of(lead, changeover)
    assert summary["phase"] == "rolled_back", summary


# Lena's plan has 300 steps with these instructions, and Ann records them. Max's requests come many
# at a time, so that each finds the same room free.
def parallel_floods(instructions, first):
    def scene(log):
        ann_id, max_id = invite(log, "ann", "engineer"), invite(log, "max", "lead")
        invite(log, "lena", "lead")
        lena, filler = signed_in("lena"), signed_in("max")
        large, small = plan(filler, max_id, 300, "x" * 4_000), plan(filler, max_id, 1, "x" * 4_000)
        changeover = plan(lena, ann_id, 300, instructions)
        [same] = steps_of(filler, small)
        no_change = {"was": same["details"], "now": same["details"]}
        floods = {
            "changeovers/create_from": {"id": large, "details": two_days("A copy")},
            "plan/update": {"id": small, "step_id": same["id"], "change": no_change},
            "changeovers/create": {"details": two_days("Empty")},
            "log/post": {"id": small, "note": "🛠" * 500},
        }
        for export in [first, *floods]:
            in_parallel(40, lambda _: fill(filler, export, refusals=2, **floods[export]), range(40))

        ann = signed_in("ann")
        started = steps_of(ann, changeover)[:3]
        get_through(ann, changeover, started)
        take_back(ann, changeover, started[-1])
        started = [update(lena, changeover, it, undo_minutes=2) for it in started]
        retreat(lena, ann, changeover, started)

    return scene


for memory, scene in [
    ("128M", copies_then_notes),
    ("64M", parallel_floods("x", first="plan/update")),
    ("128M", parallel_floods("x" * 4_000, first="changeovers/create_from")),
    ("144M", parallel_floods("🛠" * 4_000, first="changeovers/create_from")),  # Both large plans just fit.
]:
    with tempfile.TemporaryDirectory() as data, serving(data, STET_MEMORY=memory) as log:
        scene(log)
