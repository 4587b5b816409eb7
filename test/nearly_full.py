#!/usr/bin/env python3
# Max fills a server that has 128 MB, and Lena's changeover still has to run to its end.
import tempfile
from built import Refusal, invite, serving, signed_in, two_days


def step(owner_id, instructions):
    return {
        "title": "A step", "owner_id": owner_id, "do_minutes": 1, "undo_minutes": 1,
        "how_to_do": instructions, "how_to_undo": instructions,
    }


def plan(lead, owner_id, count, instructions):
    changeover = lead.call("changeovers/create", details=two_days())
    lead.call("team/place", id=changeover, person_id=owner_id, side="second")
    for _ in range(count):
        lead.call("plan/add", id=changeover, details=step(owner_id, instructions))
    return changeover


def steps_of(person, changeover):
    return person.call("board/get", id=changeover)["checklist"]["steps"]


def is_accepted(person, export, **arguments):
    try:
        person.call(export, **arguments)
        return True
    except Refusal as refusal:
        assert "nearly full" in str(refusal) and "more memory" in str(refusal), refusal
        return False


# Returns how many were accepted before the 30th refusal.
def flood(person, export, **arguments):
    accepted = refused = 0
    while refused < 30:
        assert accepted < 100_000, f"{export} is never refused"
        if is_accepted(person, export, **arguments):
            accepted += 1
        else:
            refused += 1
    return accepted


def copies_then_notes(log):
    lena_id, max_id = invite(log, "lena", "lead"), invite(log, "max", "lead")
    lena, filler = signed_in("lena"), signed_in("max")
    changeover = plan(lena, lena_id, 40, "x" * 600)
    steps = steps_of(lena, changeover)
    lena.call("work/start", id=changeover, seen=steps[0])

    large, small = plan(filler, max_id, 300, "x" * 4_000), plan(filler, max_id, 10, "x" * 4_000)
    copies = sum(flood(filler, "changeovers/create_from", id=it, details=two_days()) for it in (large, small))
    notes = flood(filler, "log/post", id=small, note="x" * 500)

    # Just what was accepted has been saved.
    assert copies >= 10, copies
    assert len(filler.call("changeovers/list")["changeovers"]) == 2 + copies
    assert notes_in(filler, small) == notes

    lena = signed_in("lena")
    for position, it in enumerate(steps):
        if position > 0:
            lena.call("work/start", id=changeover, seen=it)
        lena.call("work/finish", id=changeover, step_id=it["id"])
    retreat(lena, lena, changeover, steps)


def notes_in(person, changeover):
    page, count = {"older": None}, 0
    while "older" in page:
        page = person.call("log/page", id=changeover, before=page["older"])
        count += sum(line["kind"] == "note" for line in page["lines"])
    return count


def retreat(lead, owner, changeover, started):
    lead.call("decisions/call_retreat", id=changeover)
    for it in reversed(started):
        owner.call("work/start_undo", id=changeover, seen=it)
        owner.call("work/finish_undo", id=changeover, step_id=it["id"])
    [summary] = [it for it in lead.call("changeovers/list")["changeovers"] if it["id"] == changeover]
    assert summary["phase"] == "rolled_back", summary


with tempfile.TemporaryDirectory() as data, serving(data, STET_MEMORY="128M") as log:
    copies_then_notes(log)
