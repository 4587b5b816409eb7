#!/usr/bin/env python3
# The largest plan that's allowed: 300 steps with every text at its limit, each of which has chosen
# all those above it. It takes minutes to write, so the gate doesn't run this. After `stet build`:
#
#   PROGRAM=tmp/main PORT=8090 URL=http://127.0.0.1:8090 slow/most_choices.py
#
# The server is filled with copies and notes, and the lead still has to correct minutes and get
# through a retreat. Then it's the same with no instructions, where the choices take nearly all of
# the room.
import pathlib, sys, tempfile

sys.path.append(str(pathlib.Path(__file__).parent.parent / "test"))
from built import Refusal, serving, signed_in, take_back, two_days, update


def fill(call, export, **arguments):
    try:
        while True:
            call(export, **arguments)
    except Refusal as refusal:
        assert "nearly full" in str(refusal), refusal


def retreat_when_full(call, instructions):
    changeover = call("changeovers/create", details=two_days())
    me, steps = call("board/get", id=changeover)["my_id"], []
    for _ in range(300):
        call("plan/add", id=changeover, details={
            "title": "🛠" * 120, "owner_id": me, "do_minutes": 1, "undo_minutes": 10_080,
            "how_to_do": instructions, "how_to_undo": instructions,
            "waits_for": {"chosen": sorted(step["id"] for step in steps)} if steps else "no_step",
        })
        board = call("board/get", id=changeover)
        steps = board["checklist"]["steps"]

    fill(call, "changeovers/create_from", id=changeover, details=two_days())
    fill(call, "log/post", id=changeover, note="🛠" * 500)
    call("decisions/give_go_ahead", id=changeover, seen={"step": steps[0], "revision": board["revision"]})
    for step in steps[:20]:
        call("work/start", id=changeover, seen=step)
        call("work/finish", id=changeover, step_id=step["id"])
    take_back(call, changeover, steps[19])
    update(call, changeover, steps[-1], do_minutes=2)
    call("decisions/call_retreat", id=changeover)
    steps[19] = update(call, changeover, steps[19], undo_minutes=5)
    for step in reversed(steps[:20]):
        call("work/start_undo", id=changeover, seen=step)
        call("work/finish_undo", id=changeover, step_id=step["id"])


for memory, instructions in [("192M", "🛠" * 4_000), ("64M", "")]:
    with tempfile.TemporaryDirectory() as data, serving(data, STET_MEMORY=memory):
        retreat_when_full(signed_in("admin").call, instructions)
