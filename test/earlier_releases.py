#!/usr/bin/env python3
# Each zip has a data folder that an earlier release saved, and in shown.json, what that release
# showed. one_at_a_time.zip is from the last whose steps ran one at a time, and final_finishes.zip
# from the last in which a finish couldn't be taken back. In both, one changeover has its second step
# running, and the other is halfway through undoing three. Both have to open as they were, and be
# carried on to the end.
import json, pathlib, tempfile, zipfile
from built import Refusal, serving, signed_in, take_back, update


# Whether `now` has all that `was` had. A record may have gained fields.
def keeps(was, now):
    if isinstance(was, dict):
        return all(name in now and keeps(value, now[name]) for name, value in was.items())
    if isinstance(was, list):
        return len(was) == len(now) and all(map(keeps, was, now))
    return was == now


def refusal(call, export, **arguments):
    try:
        call(export, **arguments)
    except Refusal as error:
        return str(error)
    return "(it was accepted)"


def opens_as_shown(call, shown):
    assert keeps(shown["summaries"], call("changeovers/list")["changeovers"])
    for was in shown["boards"]:
        now = call("board/get", id=was["id"])
        assert keeps(was, now), now


def complete(call, board):
    changeover = board["id"]
    _, copy, switch, check = call("board/get", id=changeover)["checklist"]["steps"]
    call("work/finish", id=changeover, step_id=copy["id"])
    take_back(call, changeover, copy)
    for running, following in [(copy, switch), (switch, check)]:
        reason = f"“{running['details']['title']}” comes first."
        assert reason in refusal(call, "work/start", id=changeover, seen=following)
        call("work/finish", id=changeover, step_id=running["id"])
        call("work/start", id=changeover, seen=following)
    call("work/finish", id=changeover, step_id=check["id"])
    call("decisions/declare_complete", id=changeover)


def roll_back(call, board):
    changeover = board["id"]
    freeze, copy, _, _ = call("board/get", id=changeover)["checklist"]["steps"]
    assert "“Copy” comes first." in refusal(call, "work/start_undo", id=changeover, seen=freeze)
    call("work/finish_undo", id=changeover, step_id=copy["id"])
    call("work/start_undo", id=changeover, seen=freeze)
    call("work/finish_undo", id=changeover, step_id=freeze["id"])


# Returns what the earlier release showed.
def unpack(archive, folder):
    zipfile.ZipFile(pathlib.Path(__file__).with_name(archive)).extractall(folder)
    return json.loads(pathlib.Path(folder, "shown.json").read_text())


for archive in ["one_at_a_time.zip", "final_finishes.zip"]:
    with tempfile.TemporaryDirectory() as folder:
        shown = unpack(archive, folder)
        under_way, retreating = shown["boards"]
        with serving(f"{folder}/data", DATA_THERE="1"):
            call = signed_in("admin").call
            opens_as_shown(call, shown)
            complete(call, under_way)
            roll_back(call, retreating)

        with serving(f"{folder}/data", DATA_THERE="1"):
            summaries = signed_in("admin").call("changeovers/list")["changeovers"]
            assert [summary["phase"] for summary in summaries] == ["rolled_back", "complete"], summaries

# moving_orders.zip is from the last release in which the order to stop moved with the step. Mail was
# running at the retreat, and is now Bo's. So he's the one to stop it, even once it's given away again.
with tempfile.TemporaryDirectory() as folder:
    shown = unpack("moving_orders.zip", folder)
    [board] = shown["boards"]
    [mail] = board["checklist"]["steps"]
    with serving(f"{folder}/data", DATA_THERE="1"):
        call = signed_in("admin").call
        opens_as_shown(call, shown)
        assert not call("board/get", id=board["id"])["checklist"]["former_owners"]
        update(call, board["id"], mail, owner_id=board["my_id"])

    with serving(f"{folder}/data", DATA_THERE="1"):
        checklist = signed_in("admin").call("board/get", id=board["id"])["checklist"]
        assert checklist["former_owners"] == {mail["id"]: mail["details"]["owner_id"]}, checklist
