#!/usr/bin/env python3
# Max fills a server in each way that he can. His requests come many at a time, so that each finds
# the same room free. Lena still has to correct her minutes and get through a retreat.
import tempfile
from built import (
    fill, get_through, in_parallel, invite, planned, retreat, serving, signed_in, steps_of, take_back, two_days, update,
)


# Lena's plan has 300 steps with these instructions, and Ann records them. Max begins with `first`.
def flood_and_retreat(log, instructions, first):
    ann_id, max_id = invite(log, "ann", "engineer"), invite(log, "max", "lead")
    invite(log, "lena", "lead")
    lena, filler = signed_in("lena"), signed_in("max")
    large, small = planned(filler, max_id, 300, "x" * 4_000), planned(filler, max_id, 1, "x" * 4_000)
    changeover = planned(lena, ann_id, 300, instructions)
    [same] = steps_of(filler, small)
    no_change = {"was": same["details"], "now": same["details"]}
    floods = {
        "changeovers/create_from": {"id": large, "details": two_days("A copy")},
        "plan/update": {"id": small, "step_id": same["id"], "change": no_change},
        "changeovers/create": {"details": two_days("Empty")},
        "log/post": {"id": small, "note": "🛠" * 500},
    }
    for export in [first, *floods]:
        in_parallel(40, lambda _: fill(filler, export, refusals=2, **floods[export]), range(40))

    ann = signed_in("ann")
    started = steps_of(ann, changeover)[:3]
    get_through(ann, changeover, started)
    take_back(ann, changeover, started[-1])
    started = [update(lena, changeover, it, undo_minutes=2) for it in started]
    retreat(lena, ann, changeover, started)


for memory, instructions, first in [
    ("64M", "x", "plan/update"),
    ("128M", "x" * 4_000, "changeovers/create_from"),
    ("144M", "🛠" * 4_000, "changeovers/create_from"),  # Both large plans just fit.
]:
    with tempfile.TemporaryDirectory() as data, serving(data, STET_MEMORY=memory) as log:
        flood_and_retreat(log, instructions, first)
