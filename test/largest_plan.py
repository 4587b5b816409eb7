#!/usr/bin/env python3
# Runs the largest plan that's allowed through the built server: 300 steps with every text at its
# limit, of which the last has chosen all the others. The lead has to be able to retreat from it, and
# the retreat has to outlast a crash. Then it runs 300 steps that all overlap, and a log that's too
# long for the server to hold twice, which still has to be readable.
import tempfile
from built import (
    ACCEPTED, add_steps, checklist_of, choosing, get_through, in_parallel, log_of, refusal, serving, signed_in,
    steps_of, take_back, two_days, undo, update,
)


def with_server(folder, scene, **settings):
    with serving(folder, **settings):
        scene(signed_in("admin"))


def plan_and_retreat(lead):
    changeover = lead.call("changeovers/create", details=two_days("Largest"))
    me = lead.call("board/get", id=changeover)["my_id"]
    add_steps(lead, changeover, me, count=300, instructions="🛠" * 4_000, title="🛠" * 120)

    *above, last = steps_of(lead, changeover)
    update(lead, changeover, last, waits_for=choosing(above))
    get_through(lead, changeover, above[:3])
    take_back(lead, changeover, above[2])
    lead.call("decisions/call_retreat", id=changeover)


def check_retreat(lead):
    [summary] = lead.call("changeovers/list")["changeovers"]
    assert (summary["phase"], summary["total"]) == ("retreating", 3), summary
    checklist = checklist_of(lead, summary["id"])
    steps = checklist["steps"]
    assert len(steps) == 300
    assert ["finished_at" in record for record in checklist["work"]] == [True, True, False]
    assert "No forward step can start." in refusal(lead.call, "work/start", id=summary["id"], seen=steps[3])
    lead.call("work/start_undo", id=summary["id"], seen=steps[2])


def overlap_every_step(lead):
    changeover = lead.call("changeovers/create", details=two_days("Overlapping"))
    me = lead.call("board/get", id=changeover)["my_id"]
    add_steps(lead, changeover, me, count=300, do_minutes=60, undo_minutes=10, waits_for="no_step")

    # Two days hold the hour of work and 281 undo jobs, with under 10 minutes to spare.
    steps = steps_of(lead, changeover)
    answers = in_parallel(8, lambda step: refusal(lead.call, "work/start", id=changeover, seen=step), reversed(steps))
    assert answers.count(ACCEPTED) == 281
    for words in answers:
        assert words == ACCEPTED or "needs the lead's go-ahead" in words, words

    # They're all finished by mistake, and taken back many at a time.
    started = checklist_of(lead, changeover)["work"]
    for work in started:
        lead.call("work/finish", id=changeover, step_id=work["step_id"])
    finished = checklist_of(lead, changeover)["work"]
    in_parallel(8, lambda work: lead.call("work/take_back_finish", id=changeover, seen=work), finished)
    assert checklist_of(lead, changeover)["work"] == [it | {"taken_back": 1} for it in started]

    lead.call("decisions/call_retreat", id=changeover)

    # Every step is then given away, and the order to stop each stays where it was.
    lead.call("people/invite", name="Bo", email="bo@example.com", role="engineer")
    [bo_id] = [person["id"] for person in lead.call("people/list") if person["id"] != me]
    lead.call("team/place", id=changeover, person_id=bo_id, side="second")
    by_id = {step["id"]: update(lead, changeover, step, owner_id=bo_id) for step in steps}
    assert checklist_of(lead, changeover)["former_owners"] == {step_id: me for step_id in by_id}
    undo(lead, changeover, [by_id[work["step_id"]] for work in started])
    assert lead.call("changeovers/list")["changeovers"][0]["phase"] == "rolled_back"


def write_long_log(lead):
    changeover = lead.call("changeovers/create", details=two_days("A long log"))
    in_parallel(8, lambda _: lead.call("log/post", id=changeover, note="🛠" * 500), range(7_000))
    lead.call("log/post", id=changeover, note="The last word")


def read_long_log(lead):
    [changeover] = [summary["id"] for summary in lead.call("changeovers/list")["changeovers"]]
    assert lead.call("log/latest_note", id=changeover)["text"] == "The last word"
    lines = log_of(lead, changeover)
    assert (len(lines), lines[-1]["text"]) == (7_002, "Set up the changeover"), len(lines)


with tempfile.TemporaryDirectory() as data:
    with_server(data, plan_and_retreat)
    with_server(data, check_retreat)

with tempfile.TemporaryDirectory() as data:
    with_server(data, overlap_every_step)

with tempfile.TemporaryDirectory() as data:
    with_server(data, write_long_log)
    with_server(data, read_long_log, STET_MEMORY="64M")
