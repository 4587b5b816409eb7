#!/usr/bin/env python3
# Max fills a server in each way that he can, and Lena's changeover still has to run to its end.
import concurrent.futures, datetime, tempfile
from built import Refusal, invite, serving, signed_in, take_back, two_days, update


def step(owner_id, instructions):
    return {
        "title": "A step", "owner_id": owner_id, "do_minutes": 1, "undo_minutes": 1,
        "how_to_do": instructions, "how_to_undo": instructions,
    }


def plan(lead, owner_id, count, instructions):
    changeover = lead.call("changeovers/create", details=two_days())
    lead.call("team/place", id=changeover, person_id=owner_id, side="second")
    for _ in range(count):
        lead.call("plan/add", id=changeover, details=step(owner_id, instructions))
    return changeover


def steps_of(person, changeover):
    return person.call("board/get", id=changeover)["checklist"]["steps"]


def is_accepted(person, export, **arguments):
    try:
        person.call(export, **arguments)
        return True
    except Refusal as refusal:
        assert "nearly full" in str(refusal) and "more memory" in str(refusal), refusal
        return False


# Returns how many were accepted before it had been refused that many times.
def flood(person, export, refusals=30, **arguments):
    accepted = refused = 0
    while refused < refusals:
        assert accepted < 100_000, f"{export} is never refused"
        if is_accepted(person, export, **arguments):
            accepted += 1
        else:
            refused += 1
    return accepted


def copies_then_notes(log):
    lena_id, max_id = invite(log, "lena", "lead"), invite(log, "max", "lead")
    lena, filler = signed_in("lena"), signed_in("max")
    changeover, other = plan(lena, lena_id, 40, "x" * 600), plan(lena, max_id, 1, "")
    steps = steps_of(lena, changeover)
    lena.call("work/start", id=changeover, seen=steps[0])

    large, small = plan(filler, max_id, 300, "x" * 4_000), plan(filler, max_id, 10, "x" * 4_000)
    copies = sum(flood(filler, "changeovers/create_from", id=it, details=two_days()) for it in (large, small))
    notes = flood(filler, "log/post", id=small, note="x" * 500)

    # Just what was accepted has been saved.
    assert copies >= 10, copies
    assert len(filler.call("changeovers/list")["changeovers"]) == 3 + copies
    assert notes_in(filler, small) == notes

    lena = signed_in("lena")
    newcomer_id = invite(log, "ann", "engineer")
    lena.call("team/place", id=changeover, person_id=newcomer_id, side="first")
    was = lena.call("board/get", id=changeover)["details"]
    lena.call("changeovers/update", id=changeover, change={"was": was, "now": was | {"name": "Renamed"}})
    for position, it in enumerate(steps):
        if position > 0:
            lena.call("work/start", id=changeover, seen=it)
        lena.call("work/finish", id=changeover, step_id=it["id"])
    take_back(lena.call, changeover, steps[-1])
    retreat(lena, lena, changeover, steps)
    go_ahead_and_complete(lena, filler, max_id, other)


def go_ahead_and_complete(lead, relief, relief_id, changeover):
    was = lead.call("board/get", id=changeover)["details"]
    soon = datetime.datetime.now(datetime.timezone.utc) + datetime.timedelta(minutes=2)
    lead.call("changeovers/update", id=changeover, change={"was": was, "now": was | {"reopens_at": soon.isoformat()}})
    lead.call("team/hand_over", id=changeover, person_id=relief_id)

    board = relief.call("board/get", id=changeover)
    [only] = board["checklist"]["steps"]
    question = {"step": only, "revision": board["revision"]}
    for export, arguments in [
        ("decisions/give_go_ahead", {"seen": question}),
        ("decisions/withdraw_go_ahead", {}),
        ("decisions/give_go_ahead", {"seen": question}),
        ("work/start", {"seen": only}),
        ("work/finish", {"step_id": only["id"]}),
        ("decisions/declare_complete", {}),
    ]:
        relief.call(export, id=changeover, **arguments)


def notes_in(person, changeover):
    page, count = {"older": None}, 0
    while "older" in page:
        page = person.call("log/page", id=changeover, before=page["older"])
        count += sum(line["kind"] == "note" for line in page["lines"])
    return count


def retreat(lead, owner, changeover, started):
    lead.call("decisions/call_retreat", id=changeover)
    for it in reversed(started):
        owner.call("work/start_undo", id=changeover, seen=it)
        owner.call("work/finish_undo", id=changeover, step_id=it["id"])
    [summary] = [it for it in lead.call("changeovers/list")["changeovers"] if it["id"] == changeover]
    assert summary["phase"] == "rolled_back", summary


# Lena's plan has 300 steps with these instructions, and Ann records them. Max's requests come many
# at a time, so that each finds the same room free.
def all_at_once(instructions, first):
    def scene(log):
        ann_id, max_id = invite(log, "ann", "engineer"), invite(log, "max", "lead")
        invite(log, "lena", "lead")
        lena, filler = signed_in("lena"), signed_in("max")
        large, small = plan(filler, max_id, 300, "x" * 4_000), plan(filler, max_id, 1, "x" * 4_000)
        changeover = plan(lena, ann_id, 300, instructions)
        [same] = steps_of(filler, small)
        no_change = {"was": same["details"], "now": same["details"]}
        floods = {
            "changeovers/create_from": {"id": large, "details": two_days()},
            "plan/update": {"id": small, "step_id": same["id"], "change": no_change},
            "changeovers/create": {"details": two_days()},
            "log/post": {"id": small, "note": "🛠" * 500},
        }
        for export in [first, *floods]:
            with concurrent.futures.ThreadPoolExecutor(40) as pool:
                list(pool.map(lambda _: flood(filler, export, refusals=2, **floods[export]), range(40)))

        ann = signed_in("ann")
        started = steps_of(ann, changeover)[:3]
        for it in started:
            ann.call("work/start", id=changeover, seen=it)
            ann.call("work/finish", id=changeover, step_id=it["id"])
        take_back(ann.call, changeover, started[-1])
        started = [update(lena.call, changeover, it, undo_minutes=2) for it in started]
        retreat(lena, ann, changeover, started)

    return scene


for memory, scene in [
    ("128M", copies_then_notes),
    ("64M", all_at_once("x", first="plan/update")),
    ("128M", all_at_once("x" * 4_000, first="changeovers/create_from")),
    ("144M", all_at_once("🛠" * 4_000, first="changeovers/create_from")),  # Both large plans just fit.
]:
    with tempfile.TemporaryDirectory() as data, serving(data, STET_MEMORY=memory) as log:
        scene(log)
