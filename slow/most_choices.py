#!/usr/bin/env python3
# The largest plan that's allowed: 300 steps with every text at its limit, each of which has chosen
# all those above it. It takes minutes to write, so the gate doesn't run this. After `stet build`:
#
#   PROGRAM=tmp/main PORT=8090 URL=http://127.0.0.1:8090 slow/most_choices.py
#
# The server is filled with copies and notes, and the lead still has to correct minutes and get
# through a retreat. Then it's the same with no instructions, where the choices take nearly all of
# the room.
import pathlib, sys, tempfile

sys.path.append(str(pathlib.Path(__file__).parent.parent / "test"))
from built import add_steps, choosing, fill, get_through, serving, signed_in, take_back, two_days, undo, update


def retreat_when_full(lead, instructions):
    changeover = lead.call("changeovers/create", details=two_days("Most choices"))
    me, steps = lead.call("board/get", id=changeover)["my_id"], []
    for _ in range(300):
        waits_for = choosing(steps) if steps else "no_step"
        add_steps(
            lead, changeover, me, instructions=instructions, title="🛠" * 120, undo_minutes=10_080, waits_for=waits_for
        )
        board = lead.call("board/get", id=changeover)
        steps = board["checklist"]["steps"]

    fill(lead, "changeovers/create_from", id=changeover, details=two_days("A copy"))
    fill(lead, "log/post", id=changeover, note="🛠" * 500)
    lead.call("decisions/give_go_ahead", id=changeover, seen={"step": steps[0], "revision": board["revision"]})
    get_through(lead, changeover, steps[:20])
    take_back(lead, changeover, steps[19])
    update(lead, changeover, steps[-1], do_minutes=2)
    lead.call("decisions/call_retreat", id=changeover)
    steps[19] = update(lead, changeover, steps[19], undo_minutes=5)
    undo(lead, changeover, steps[:20])


for memory, instructions in [("192M", "🛠" * 4_000), ("64M", "")]:
    with tempfile.TemporaryDirectory() as data, serving(data, STET_MEMORY=memory):
        retreat_when_full(signed_in("admin"), instructions)
