#!/usr/bin/env python3
# Runs the largest plan that's allowed through the built server: 300 steps with every text at its
# limit. The lead has to be able to retreat from it, and the retreat has to outlast a crash. Then it
# runs a log that's too long for the server to hold twice, which still has to be readable.
import concurrent.futures, tempfile
from built import Refusal, serving, signed_in, two_days


def with_server(folder, scene, **settings):
    with serving(folder, **settings):
        scene(signed_in("admin").call)


def plan_and_retreat(call):
    changeover = call("changeovers/create", details=two_days())
    me = call("board/get", id=changeover)["my_id"]
    for _ in range(300):
        call("plan/add", id=changeover, details={
            "title": "🛠" * 120, "owner_id": me, "do_minutes": 1, "undo_minutes": 1,
            "how_to_do": "🛠" * 4000, "how_to_undo": "🛠" * 4000,
        })

    for step in call("board/get", id=changeover)["checklist"]["steps"][:3]:
        call("work/start", id=changeover, seen=step)
        call("work/finish", id=changeover, step_id=step["id"])
    call("decisions/call_retreat", id=changeover)


def check_retreat(call):
    [summary] = call("changeovers/list")["changeovers"]
    assert (summary["phase"], summary["total"]) == ("retreating", 3), summary
    steps = call("board/get", id=summary["id"])["checklist"]["steps"]
    assert len(steps) == 300
    try:
        call("work/start", id=summary["id"], seen=steps[3])
        raise SystemExit("A step started after the retreat.")
    except Refusal as refusal:
        assert "No forward step can start." in str(refusal)
    call("work/start_undo", id=summary["id"], seen=steps[2])


def write_long_log(call):
    changeover = call("changeovers/create", details=two_days())
    with concurrent.futures.ThreadPoolExecutor(8) as pool:
        list(pool.map(lambda _: call("log/post", id=changeover, note="🛠" * 500), range(7_000)))
    call("log/post", id=changeover, note="The last word")


def read_long_log(call):
    [changeover] = [summary["id"] for summary in call("changeovers/list")["changeovers"]]
    assert call("log/latest_note", id=changeover)["text"] == "The last word"
    page = call("log/page", id=changeover, before=None)
    count = len(page["lines"])
    while "older" in page:
        page = call("log/page", id=changeover, before=page["older"])
        count += len(page["lines"])
    assert (count, page["lines"][-1]["text"]) == (7_002, "Set up the changeover"), count


with tempfile.TemporaryDirectory() as data:
    with_server(data, plan_and_retreat)
    with_server(data, check_retreat)

with tempfile.TemporaryDirectory() as data:
    with_server(data, write_long_log)
    with_server(data, read_long_log, STET_MEMORY="64M")
