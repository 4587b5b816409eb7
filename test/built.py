# What the scripts share: the built server, and people who call it as the page does.
import contextlib, datetime, http.cookiejar, json, os, re, subprocess, tempfile, time, urllib.request, uuid

URL = os.environ["URL"]
PASSWORD = "a-long-test-password"


class Refusal(Exception):
    pass


class Person:
    def __init__(self):
        jar = http.cookiejar.CookieJar(http.cookiejar.DefaultCookiePolicy(secure_protocols=["http"]))
        self.opener = urllib.request.build_opener(
            urllib.request.ProxyHandler({}), urllib.request.HTTPCookieProcessor(jar)
        )

    def call(self, export, **arguments):
        headers = {"content-type": "application/json", "idempotency-key": str(uuid.uuid4()), "origin": URL}
        request = urllib.request.Request(f"{URL}/_calls/{export}", json.dumps(arguments).encode(), headers)
        try:
            with self.opener.open(request, timeout=60) as reply:
                return json.loads(reply.read() or "null")
        except urllib.error.HTTPError as reply:
            raise Refusal(f"{export}: {reply.code} {reply.read().decode()}") from None


def signed_in(name):
    person = Person()
    person.call("account/sign_in", email=f"{name}@example.com", password=PASSWORD)
    return person


# Runs the server on the data in `folder`. It gives the path of its log, where its mail is printed.
@contextlib.contextmanager
def serving(folder, **settings):
    settings |= {"DATA": folder, "ADMIN_EMAIL": "admin@example.com", "ADMIN_PASSWORD": PASSWORD, "SMTP": "log"}
    with tempfile.NamedTemporaryFile() as log:
        server = subprocess.Popen([os.environ["PROGRAM"]], env=os.environ | settings, stdout=log, stderr=log)
        try:
            eventually(is_up, "The server didn't start.")
            yield log.name
        finally:
            server.kill()
            server.wait()


def is_up():
    with contextlib.suppress(OSError), Person().opener.open(f"{URL}/healthz", timeout=5):
        return True


def eventually(find, complaint):
    for _ in range(600):
        if found := find():
            return found
        time.sleep(0.1)
    raise SystemExit(complaint)


# Returns the new account's id.
def invite(log, name, role):
    def codes():
        with open(log) as lines:
            return re.findall(r"/reset#([\w.-]+)", lines.read())

    admin, email, sent = signed_in("admin"), f"{name}@example.com", len(codes())
    admin.call("people/invite", name=name, email=email, role=role)
    [code] = eventually(lambda: codes()[sent:], "No invitation was sent.")
    Person().call("reset/set_password", code=code, password=PASSWORD)
    return next(person["id"] for person in admin.call("people/list") if person["email"] == email)


# Takes back a step's finish, as a fresh screen would.
def take_back(call, changeover, step):
    [record] = [it for it in call("board/get", id=changeover)["checklist"]["work"] if it["step_id"] == step["id"]]
    call("work/take_back_finish", id=changeover, seen=record)


# Saves a step with these fields changed, and returns it as it then is.
def update(call, changeover, step, **fields):
    change = {"was": step["details"], "now": step["details"] | fields}
    return step | {"details": call("plan/update", id=changeover, step_id=step["id"], change=change)}


def two_days():
    now = datetime.datetime.now(datetime.timezone.utc)
    return {
        "name": "Largest", "first_department": "North", "second_department": "South",
        "starts_at": now.isoformat(), "reopens_at": (now + datetime.timedelta(days=2)).isoformat(),
    }
