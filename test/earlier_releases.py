#!/usr/bin/env python3
# Each zip has a data folder that an earlier release saved, and in shown.json, what that release
# showed. Each has to open as it was, be carried on, and keep that through a restart.
# - one_at_a_time.zip is from the last release whose steps ran one at a time.
# - final_finishes.zip is from the last in which a finish couldn't be taken back.
# - moving_orders.zip is from the last in which the order to stop moved with the step.
import json, pathlib, tempfile, zipfile
from built import checklist_of, refusal, serving, signed_in, steps_of, take_back, undo, update


# Whether `now` has all that `was` had. A record may have gained fields.
def keeps(was, now):
    if isinstance(was, dict):
        return all(name in now and keeps(value, now[name]) for name, value in was.items())
    if isinstance(was, list):
        return len(was) == len(now) and all(map(keeps, was, now))
    return was == now


def opens_as_shown(admin, shown):
    assert keeps(shown["summaries"], admin.call("changeovers/list")["changeovers"])
    for was in shown["boards"]:
        now = admin.call("board/get", id=was["id"])
        assert keeps(was, now), now


def complete(admin, changeover):
    _, copy, switch, check = steps_of(admin, changeover)
    admin.call("work/finish", id=changeover, step_id=copy["id"])
    take_back(admin, changeover, copy)
    for running, following in [(copy, switch), (switch, check)]:
        reason = f"“{running['details']['title']}” comes first."
        assert reason in refusal(admin.call, "work/start", id=changeover, seen=following)
        admin.call("work/finish", id=changeover, step_id=running["id"])
        admin.call("work/start", id=changeover, seen=following)
    admin.call("work/finish", id=changeover, step_id=check["id"])
    admin.call("decisions/declare_complete", id=changeover)


def roll_back(admin, changeover):
    freeze, copy, _, _ = steps_of(admin, changeover)
    assert "“Copy” comes first." in refusal(admin.call, "work/start_undo", id=changeover, seen=freeze)
    admin.call("work/finish_undo", id=changeover, step_id=copy["id"])
    undo(admin, changeover, [freeze])


# One changeover has its second step running, and the other is halfway through undoing three.
def end_both(admin, under_way, retreating):
    complete(admin, under_way["id"])
    roll_back(admin, retreating["id"])


def check_both_ended(admin, _under_way, _retreating):
    summaries = admin.call("changeovers/list")["changeovers"]
    assert [summary["phase"] for summary in summaries] == ["rolled_back", "complete"], summaries


# Mail was running at the retreat, and is now Bo's. So he's the one to stop it, even once it's given
# away again.
def give_mail_away(admin, board):
    [mail] = board["checklist"]["steps"]
    assert not checklist_of(admin, board["id"])["former_owners"]
    update(admin, board["id"], mail, owner_id=board["my_id"])


def check_order_stayed(admin, board):
    [mail] = board["checklist"]["steps"]
    checklist = checklist_of(admin, board["id"])
    assert checklist["former_owners"] == {mail["id"]: mail["details"]["owner_id"]}, checklist


for archive, carry_on, check_after_restart in [
    ("one_at_a_time.zip", end_both, check_both_ended),
    ("final_finishes.zip", end_both, check_both_ended),
    ("moving_orders.zip", give_mail_away, check_order_stayed),
]:
    with tempfile.TemporaryDirectory() as folder:
        zipfile.ZipFile(pathlib.Path(__file__).with_name(archive)).extractall(folder)
        shown = json.loads(pathlib.Path(folder, "shown.json").read_text())
        with serving(f"{folder}/data", DATA_THERE="1"):
            admin = signed_in("admin")
            opens_as_shown(admin, shown)
            carry_on(admin, *shown["boards"])

        with serving(f"{folder}/data", DATA_THERE="1"):
            check_after_restart(signed_in("admin"), *shown["boards"])
