#!/usr/bin/env python3
# On a site that's nearly full, Lena corrects her estimates and retreats, and can change nothing else
# in a plan. Her steps are the five in share/examples.tests, and it's half an hour after the start.
import datetime, tempfile
from built import (
    add_steps, checklist_of, choosing, fill, invite, log_of, refusal, serving, signed_in, step_titled, summary_of,
    two_days, undo, update,
)

START = datetime.datetime.now(datetime.timezone.utc).replace(microsecond=0) - datetime.timedelta(minutes=30)
REOPENING = START + datetime.timedelta(hours=4)


def change(person, changeover, title, **fields):
    update(person, changeover, step_titled(person, changeover, title), **fields)


def last_line(person, changeover):
    return log_of(person, changeover)[0]["text"]


def minutes_to_turn_back(person, changeover):
    summary = summary_of(person, changeover)
    turning_point = datetime.datetime.fromisoformat(summary["turning_point"].replace("Z", "+00:00"))
    return (REOPENING - turning_point) / datetime.timedelta(minutes=1)


def five_steps(lena, ann_id, bo_id):
    details = two_days("Five steps") | {"starts_at": START.isoformat(), "reopens_at": REOPENING.isoformat()}
    changeover = lena.call("changeovers/create", details=details)
    for person_id in [ann_id, bo_id]:
        lena.call("team/place", id=changeover, person_id=person_id, side="first")
    for title, owner_id, to_do, to_undo, awaited in [
        ("Freeze", ann_id, 30, 10, None),
        ("Mail", ann_id, 90, 30, "Freeze"),
        ("Files", bo_id, 40, 20, "Freeze"),
        ("Shares", bo_id, 30, 15, "Files"),
        ("Switch", ann_id, 45, 25, None),
    ]:
        waits_for = choosing([step_titled(lena, changeover, awaited)]) if awaited else "all_above"
        add_steps(lena, changeover, owner_id, title=title, do_minutes=to_do, undo_minutes=to_undo, waits_for=waits_for)
    return changeover


def copy_until_full(filler, owner_id):
    large = filler.call("changeovers/create", details=two_days("Large"))
    add_steps(filler, large, owner_id, count=100, instructions="x" * 4_000)
    fill(filler, "changeovers/create_from", most=1_000, id=large, details=two_days("A copy"))


def all_else_is_refused(lena, ann, changeover, unstarted, bo_id):
    def saved():
        return [(lena.call("board/get", id=it), log_of(lena, it)) for it in (changeover, unstarted)]

    before = saved()
    for attempt, fields in [
        (changeover, {"undo_minutes": 120, "how_to_undo": "Unlock it."}),
        (changeover, {"owner_id": bo_id}),
        (changeover, {}),
        (unstarted, {"undo_minutes": 120}),
    ]:
        assert "nearly full" in refusal(change, lena, attempt, "Freeze", **fields), fields
    assert "only the lead can change the plan" in refusal(change, ann, changeover, "Freeze", undo_minutes=120)
    assert saved() == before


def correct_and_retreat(lena, ann, changeover):
    assert minutes_to_turn_back(ann, changeover) == 10
    change(lena, changeover, "Freeze", undo_minutes=120)
    assert minutes_to_turn_back(ann, changeover) == 120
    assert last_line(ann, changeover) == "Changed “Freeze”: minutes to undo from 10 to 120"

    ann.call("work/finish", id=changeover, step_id=step_titled(ann, changeover, "Freeze")["id"])
    mail = step_titled(ann, changeover, "Mail")
    assert "needs the lead's go-ahead" in refusal(ann.call, "work/start", id=changeover, seen=mail)
    question = {"step": mail, "revision": lena.call("board/get", id=changeover)["revision"]}
    lena.call("decisions/give_go_ahead", id=changeover, seen=question)
    change(lena, changeover, "Shares", do_minutes=45)
    assert last_line(ann, changeover) == "Changed “Shares”: minutes to do from 30 to 45. That ended the go-ahead"
    assert not checklist_of(ann, changeover)["has_go_ahead"]

    lena.call("decisions/call_retreat", id=changeover)
    change(lena, changeover, "Freeze", undo_minutes=100)
    assert minutes_to_turn_back(ann, changeover) == 100
    undo(ann, changeover, [step_titled(ann, changeover, "Freeze")])


with tempfile.TemporaryDirectory() as data:
    with serving(data, STET_MEMORY="128M") as log:
        invite(log, "lena", "lead")
        ann_id, bo_id, max_id = invite(log, "ann", "engineer"), invite(log, "bo", "engineer"), invite(log, "max", "lead")
        lena = signed_in("lena")
        changeover, unstarted = five_steps(lena, ann_id, bo_id), five_steps(lena, ann_id, bo_id)
        lena.call("work/start", id=changeover, seen=step_titled(lena, changeover, "Freeze"))
        copy_until_full(signed_in("max"), max_id)

    # With a little less memory, it stays nearly full however its use wavers.
    with serving(data, STET_MEMORY="104M"):
        lena, ann = signed_in("lena"), signed_in("ann")
        all_else_is_refused(lena, ann, changeover, unstarted, bo_id)
        correct_and_retreat(lena, ann, changeover)
        assert "nearly full" in refusal(lena.call, "log/post", id=changeover, note="Done")
