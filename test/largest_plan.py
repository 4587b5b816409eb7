#!/usr/bin/env python3
# Runs the largest plan that's allowed through the built server: 300 steps with every text at its
# limit, of which the last has chosen all the others. The lead has to be able to retreat from it, and
# the retreat has to outlast a crash. Then it runs 300 steps that all overlap, and a log that's too
# long for the server to hold twice, which still has to be readable.
import concurrent.futures, tempfile
from built import Refusal, serving, signed_in, take_back, two_days, update


def with_server(folder, scene, **settings):
    with serving(folder, **settings):
        scene(signed_in("admin").call)


def plan_and_retreat(call):
    changeover = call("changeovers/create", details=two_days())
    me = call("board/get", id=changeover)["my_id"]
    for _ in range(300):
        call("plan/add", id=changeover, details={
            "title": "🛠" * 120, "owner_id": me, "do_minutes": 1, "undo_minutes": 1,
            "how_to_do": "🛠" * 4000, "how_to_undo": "🛠" * 4000,
        })

    *above, last = call("board/get", id=changeover)["checklist"]["steps"]
    choosing = last["details"] | {"waits_for": {"chosen": sorted(step["id"] for step in above)}}
    call("plan/update", id=changeover, step_id=last["id"], change={"was": last["details"], "now": choosing})
    for step in above[:3]:
        call("work/start", id=changeover, seen=step)
        call("work/finish", id=changeover, step_id=step["id"])
    take_back(call, changeover, above[2])
    call("decisions/call_retreat", id=changeover)


def check_retreat(call):
    [summary] = call("changeovers/list")["changeovers"]
    assert (summary["phase"], summary["total"]) == ("retreating", 3), summary
    checklist = call("board/get", id=summary["id"])["checklist"]
    steps = checklist["steps"]
    assert len(steps) == 300
    assert ["finished_at" in record for record in checklist["work"]] == [True, True, False]
    try:
        call("work/start", id=summary["id"], seen=steps[3])
        raise SystemExit("A step started after the retreat.")
    except Refusal as refusal:
        assert "No forward step can start." in str(refusal)
    call("work/start_undo", id=summary["id"], seen=steps[2])


def all_at_once(call):
    changeover = call("changeovers/create", details=two_days())
    me = call("board/get", id=changeover)["my_id"]
    for _ in range(300):
        call("plan/add", id=changeover, details={
            "title": "A step", "owner_id": me, "do_minutes": 60, "undo_minutes": 10, "waits_for": "no_step",
        })

    def starts(step):
        try:
            call("work/start", id=changeover, seen=step)
            return True
        except Refusal as refusal:
            assert "needs the lead's go-ahead" in str(refusal), refusal
            return False

    # Two days hold the hour of work and 281 undo jobs, with under 10 minutes to spare.
    steps = call("board/get", id=changeover)["checklist"]["steps"]
    with concurrent.futures.ThreadPoolExecutor(8) as pool:
        assert sum(pool.map(starts, reversed(steps))) == 281

    # They're all finished by mistake, and taken back many at a time.
    started = call("board/get", id=changeover)["checklist"]["work"]
    for work in started:
        call("work/finish", id=changeover, step_id=work["step_id"])
    finished = call("board/get", id=changeover)["checklist"]["work"]
    with concurrent.futures.ThreadPoolExecutor(8) as pool:
        list(pool.map(lambda work: call("work/take_back_finish", id=changeover, seen=work), finished))
    assert call("board/get", id=changeover)["checklist"]["work"] == [it | {"taken_back": 1} for it in started]

    call("decisions/call_retreat", id=changeover)

    # Every step is then given away, and the order to stop each stays where it was.
    call("people/invite", name="Bo", email="bo@example.com", role="engineer")
    [bo_id] = [person["id"] for person in call("people/list") if person["id"] != me]
    call("team/place", id=changeover, person_id=bo_id, side="second")
    by_id = {step["id"]: update(call, changeover, step, owner_id=bo_id) for step in steps}
    assert call("board/get", id=changeover)["checklist"]["former_owners"] == {step_id: me for step_id in by_id}
    for work in reversed(started):
        call("work/start_undo", id=changeover, seen=by_id[work["step_id"]])
        call("work/finish_undo", id=changeover, step_id=work["step_id"])
    assert call("changeovers/list")["changeovers"][0]["phase"] == "rolled_back"


def write_long_log(call):
    changeover = call("changeovers/create", details=two_days())
    with concurrent.futures.ThreadPoolExecutor(8) as pool:
        list(pool.map(lambda _: call("log/post", id=changeover, note="🛠" * 500), range(7_000)))
    call("log/post", id=changeover, note="The last word")


def read_long_log(call):
    [changeover] = [summary["id"] for summary in call("changeovers/list")["changeovers"]]
    assert call("log/latest_note", id=changeover)["text"] == "The last word"
    page = call("log/page", id=changeover, before=None)
    count = len(page["lines"])
    while "older" in page:
        page = call("log/page", id=changeover, before=page["older"])
        count += len(page["lines"])
    assert (count, page["lines"][-1]["text"]) == (7_002, "Set up the changeover"), count


with tempfile.TemporaryDirectory() as data:
    with_server(data, plan_and_retreat)
    with_server(data, check_retreat)

with tempfile.TemporaryDirectory() as data:
    with_server(data, all_at_once)

with tempfile.TemporaryDirectory() as data:
    with_server(data, write_long_log)
    with_server(data, read_long_log, STET_MEMORY="64M")
