# What the scripts share: the built server, people who call it as the page does, and what they ask of it.
import concurrent.futures, contextlib, datetime, http.cookiejar, json, os, re, subprocess, tempfile, time
import urllib.request, uuid

URL = os.environ["URL"]
PASSWORD = "a-long-test-password"
ACCEPTED = "(it was accepted)"


class Refusal(Exception):
    pass


class Person:
    def __init__(self):
        jar = http.cookiejar.CookieJar(http.cookiejar.DefaultCookiePolicy(secure_protocols=["http"]))
        self.opener = urllib.request.build_opener(
            urllib.request.ProxyHandler({}), urllib.request.HTTPCookieProcessor(jar)
        )

    def call(self, export, **arguments):
        headers = {"content-type": "application/json", "idempotency-key": str(uuid.uuid4()), "origin": URL}
        request = urllib.request.Request(f"{URL}/_calls/{export}", json.dumps(arguments).encode(), headers)
        try:
            with self.opener.open(request, timeout=60) as reply:
                return json.loads(reply.read() or "null")
        except urllib.error.HTTPError as reply:
            raise Refusal(f"{export}: {reply.code} {reply.read().decode()}") from None


def signed_in(name):
    person = Person()
    person.call("account/sign_in", email=f"{name}@example.com", password=PASSWORD)
    return person


# Runs the server on the data in `folder`. It gives the path of its log, where its mail is printed.
@contextlib.contextmanager
def serving(folder, **settings):
    settings |= {"DATA": folder, "ADMIN_EMAIL": "admin@example.com", "ADMIN_PASSWORD": PASSWORD, "SMTP": "log"}
    with tempfile.NamedTemporaryFile() as log:
        server = subprocess.Popen([os.environ["PROGRAM"]], env=os.environ | settings, stdout=log, stderr=log)
        try:
            eventually(is_up, "The server didn't start.")
            yield log.name
        finally:
            server.kill()
            server.wait()


def is_up():
    with contextlib.suppress(OSError), Person().opener.open(f"{URL}/healthz", timeout=5):
        return True


def eventually(find, complaint):
    for _ in range(600):
        if found := find():
            return found
        time.sleep(0.1)
    raise SystemExit(complaint)


# Returns the new account's id.
def invite(log, name, role):
    def codes():
        with open(log) as lines:
            return re.findall(r"/reset#([\w.-]+)", lines.read())

    admin, email, sent = signed_in("admin"), f"{name}@example.com", len(codes())
    admin.call("people/invite", name=name, email=email, role=role)
    [code] = eventually(lambda: codes()[sent:], "No invitation was sent.")
    Person().call("reset/set_password", code=code, password=PASSWORD)
    return next(person["id"] for person in admin.call("people/list") if person["email"] == email)


# ## Reading


def checklist_of(person, changeover):
    return person.call("board/get", id=changeover)["checklist"]


def steps_of(person, changeover):
    return checklist_of(person, changeover)["steps"]


def step_titled(person, changeover, title):
    return next(it for it in steps_of(person, changeover) if it["details"]["title"] == title)


def summary_of(person, changeover):
    [summary] = [it for it in person.call("changeovers/list")["changeovers"] if it["id"] == changeover]
    return summary


# Every line of the log, newest first.
def log_of(person, changeover):
    page, lines = {"older": None}, []
    while "older" in page:
        page = person.call("log/page", id=changeover, before=page["older"])
        lines += page["lines"]
    return lines


# ## Writing


# The details of a changeover that starts now.
def two_days(name):
    now = datetime.datetime.now(datetime.timezone.utc)
    return {
        "name": name, "first_department": "North", "second_department": "South",
        "starts_at": now.isoformat(), "reopens_at": (now + datetime.timedelta(days=2)).isoformat(),
    }


# Adds `count` steps that are all alike. `instructions` say both how to do one and how to undo it.
def add_steps(person, changeover, owner_id, count=1, instructions="", **fields):
    details = {
        "title": "A step", "owner_id": owner_id, "do_minutes": 1, "undo_minutes": 1,
        "how_to_do": instructions, "how_to_undo": instructions,
    }
    for _ in range(count):
        person.call("plan/add", id=changeover, details=details | fields)


# Sets up a changeover with `count` steps, and returns its id.
def planned(lead, owner_id, count, instructions):
    changeover = lead.call("changeovers/create", details=two_days(f"{count} steps"))
    lead.call("team/place", id=changeover, person_id=owner_id, side="second")
    add_steps(lead, changeover, owner_id, count, instructions)
    return changeover


def choosing(steps):
    return {"chosen": sorted(step["id"] for step in steps)}


# Saves a step with these fields changed, and returns it as it then is.
def update(person, changeover, step, **fields):
    change = {"was": step["details"], "now": step["details"] | fields}
    return step | {"details": person.call("plan/update", id=changeover, step_id=step["id"], change=change)}


# Starts and finishes each of these steps.
def get_through(person, changeover, steps):
    for step in steps:
        person.call("work/start", id=changeover, seen=step)
        person.call("work/finish", id=changeover, step_id=step["id"])


# Takes back a step's finish, as a fresh screen would.
def take_back(person, changeover, step):
    [record] = [it for it in checklist_of(person, changeover)["work"] if it["step_id"] == step["id"]]
    person.call("work/take_back_finish", id=changeover, seen=record)


# `started` is in the order in which the steps started.
def undo(person, changeover, started):
    for step in reversed(started):
        person.call("work/start_undo", id=changeover, seen=step)
        person.call("work/finish_undo", id=changeover, step_id=step["id"])


# The lead calls a retreat, and the owner undoes all that started.
def retreat(lead, owner, changeover, started):
    lead.call("decisions/call_retreat", id=changeover)
    undo(owner, changeover, started)
    summary = summary_of(lead, changeover)
    assert summary["phase"] == "rolled_back", summary


# ## Refusals and floods


# Calls `attempt` with the other arguments, and returns the words that it's refused with.
def refusal(attempt, *arguments, **fields):
    try:
        attempt(*arguments, **fields)
    except Refusal as error:
        return str(error)
    return ACCEPTED


# Repeats a call until it has been refused for room `refusals` times, and returns how many were accepted.
def fill(person, export, refusals=1, most=100_000, **arguments):
    accepted = refused = 0
    while refused < refusals:
        assert accepted < most, f"{export} is never refused"
        words = refusal(person.call, export, **arguments)
        if words == ACCEPTED:
            accepted += 1
        else:
            assert "nearly full" in words and "more memory" in words, words
            refused += 1
    return accepted


# Returns what `act` gives for each item, with up to `callers` of them under way at a time.
def in_parallel(callers, act, items):
    with concurrent.futures.ThreadPoolExecutor(callers) as pool:
        return list(pool.map(act, items))
