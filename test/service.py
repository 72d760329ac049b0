"""Starts the built program, and talks to it and its database, for the scripts here and in slow/."""
import collections, contextlib, json, os, subprocess, time, urllib.error, urllib.request, uuid

OFFICE = "the admin token for this script"
PORT = os.environ.get("PORT", "8099")
PSQL = ["psql", "-Atq", "-v", "ON_ERROR_STOP=1", "-d", os.environ["DATABASE_URL"]]

# The seconds that a call waits for its reply. The slow scripts raise it.
timeout = 120

Person = collections.namedtuple("Person", "id token")


def call(token, method, path, body=None, key=None):
    """Returns the reply's status and its JSON."""
    request = urllib.request.Request(
        f"http://127.0.0.1:{PORT}{path}", json.dumps(body).encode() if body else None, method=method,
        headers={"authorization": "Bearer " + token, "content-type": "application/json",
                 **({"idempotency-key": key} if key else {})})
    try:
        reply = urllib.request.urlopen(request, timeout=timeout)
    except urllib.error.HTTPError as refusal:
        reply = refusal
    return reply.status, json.loads(reply.read() or "null")


def ok(token, method, path, body=None, keyed=False):
    """Returns the JSON of a call that has to succeed. A keyed one gets a new idempotency key."""
    status, reply = call(token, method, path, body, str(uuid.uuid4()) if keyed else None)
    assert status in (200, 201, 204), (method, path, body, status, reply)
    return reply


def new_token(id):
    status, reply = call(OFFICE, "POST", f"/accounts/{id}/token")
    assert status == 201, (status, reply)
    return reply["token"]


def add_person(role, **fields):
    id = ok(OFFICE, "POST", "/accounts", {"name": role, "role": role, **fields})["id"]
    return Person(id, new_token(id))


def sql(statements):
    """Runs them in one transaction, and returns a line for each row, with | between its columns."""
    return subprocess.check_output(PSQL + ["-c", statements], text=True).strip()


def wait_until_up():
    for _ in range(600):
        try:
            return urllib.request.urlopen(f"http://127.0.0.1:{PORT}/healthz")
        except OSError:
            time.sleep(0.1)
    raise SystemExit("the server didn't start")


@contextlib.contextmanager
def serving(program, log_folder="."):
    """Runs the program until the block ends, and gives the block its process."""
    with open(os.path.join(log_folder, "server.log"), "w") as log:
        server = subprocess.Popen(
            [program], env={**os.environ, "ADMIN_TOKEN": OFFICE, "PORT": PORT}, stderr=log)
        try:
            wait_until_up()
            yield server
        finally:
            server.terminate()
            server.wait()
