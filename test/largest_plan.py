#!/usr/bin/env python3
# Runs the largest plan that's allowed through the built server: 300 steps with every text at its
# limit. The lead has to be able to retreat from it, and the retreat has to outlast a crash. Then it
# runs a log that's too long for the server to hold twice, which still has to be readable.
import concurrent.futures, datetime, http.cookiejar, json, os, subprocess, tempfile, time, urllib.request, uuid

URL = os.environ["URL"]
ADMIN = {"email": "admin@example.com", "password": "a-long-test-password"}
opener = urllib.request.build_opener(
    urllib.request.ProxyHandler({}),
    urllib.request.HTTPCookieProcessor(
        http.cookiejar.CookieJar(http.cookiejar.DefaultCookiePolicy(secure_protocols=["http"]))
    ),
)


def call(export, **arguments):
    headers = {"content-type": "application/json", "idempotency-key": str(uuid.uuid4()), "origin": URL}
    request = urllib.request.Request(f"{URL}/_calls/{export}", json.dumps(arguments).encode(), headers)
    with opener.open(request, timeout=60) as reply:
        return json.loads(reply.read() or "null")


def with_server(folder, scene, **settings):
    settings |= {"DATA": folder, "ADMIN_EMAIL": ADMIN["email"], "ADMIN_PASSWORD": ADMIN["password"]}
    server = subprocess.Popen([os.environ["PROGRAM"]], env=os.environ | settings)
    try:
        wait_until_up()
        call("account/sign_in", **ADMIN)
        scene()
    finally:
        server.kill()
        server.wait()


def wait_until_up():
    for _ in range(600):
        try:
            return opener.open(f"{URL}/healthz", timeout=5).close()
        except OSError:
            time.sleep(0.1)
    raise SystemExit("The server didn't start.")


def set_up():
    now = datetime.datetime.now(datetime.timezone.utc)
    return call("changeovers/create", details={
        "name": "Largest", "first_department": "North", "second_department": "South",
        "starts_at": now.isoformat(), "reopens_at": (now + datetime.timedelta(days=2)).isoformat(),
    })


def plan_and_retreat():
    changeover = set_up()
    me = call("board/get", id=changeover)["my_id"]
    for _ in range(300):
        call("plan/add", id=changeover, details={
            "title": "🛠" * 120, "owner_id": me, "do_minutes": 1, "undo_minutes": 1,
            "how_to_do": "🛠" * 4000, "how_to_undo": "🛠" * 4000,
        })

    for step in call("board/get", id=changeover)["checklist"]["steps"][:3]:
        call("work/start", id=changeover, seen=step)
        call("work/finish", id=changeover, step_id=step["id"])
    call("decisions/call_retreat", id=changeover)


def check_retreat():
    [summary] = call("changeovers/list")["changeovers"]
    assert (summary["phase"], summary["total"]) == ("retreating", 3), summary
    steps = call("board/get", id=summary["id"])["checklist"]["steps"]
    assert len(steps) == 300
    try:
        call("work/start", id=summary["id"], seen=steps[3])
        raise SystemExit("A step started after the retreat.")
    except urllib.error.HTTPError as refusal:
        assert "No forward step can start." in json.load(refusal)["message"]
    call("work/start_undo", id=summary["id"], seen=steps[2])


def read_long_log():
    changeover = set_up()
    with concurrent.futures.ThreadPoolExecutor(8) as pool:
        list(pool.map(lambda _: call("log/post", id=changeover, note="🛠" * 500), range(7_000)))
    call("log/post", id=changeover, note="The last word")
    assert call("log/latest_note", id=changeover)["text"] == "The last word"
    page = call("log/page", id=changeover, before=None)
    count = len(page["lines"])
    while "older" in page:
        page = call("log/page", id=changeover, before=page["older"])
        count += len(page["lines"])
    assert (count, page["lines"][-1]["text"]) == (7_002, "Set up the changeover"), count


with tempfile.TemporaryDirectory() as data:
    with_server(data, plan_and_retreat)
    with_server(data, check_retreat)

with tempfile.TemporaryDirectory() as data:
    with_server(data, read_long_log, STET_MEMORY="64M")
