"""Starts the built program and calls it, for the scripts here and in slow/."""
import contextlib
import http.client
import json
import os
import subprocess
import time

PREPARER = "the-token-of-the-preparer"
PORT = int(os.environ["PORT"])


def send(token, method, path, body=None):
    """Returns the reply's status, and its JSON or bytes."""
    headers = {"authorization": f"Bearer {token}"}
    if isinstance(body, dict):
        body, headers["content-type"] = json.dumps(body), "application/json"
    with contextlib.closing(http.client.HTTPConnection("127.0.0.1", PORT, timeout=60)) as server:
        server.request(method, path, body, headers)
        reply = server.getresponse()
        data = reply.read()
    return reply.status, json.loads(data) if "json" in reply.getheader("content-type", "") else data


def call(token, method, path, body=None, expect=None):
    """Returns the reply's JSON or bytes. Its status has to be `expect`, or else a 2xx."""
    status, data = send(token, method, path, body)
    is_expected = status == expect if expect else status // 100 == 2
    assert is_expected, (method, path, status, str(data)[:300])
    return data


def whole_list(token, path):
    page = call(token, "GET", path)
    items = page["items"]
    while "next" in page:
        page = call(token, "GET", f"{path}{'&' if '?' in path else '?'}after={page['next']}")
        items += page["items"]
    return items


def sql(statement):
    subprocess.run(["psql", "-Xq", "-d", os.environ["DATABASE_URL"], "-c", statement], check=True)


def open_file():
    return call(PREPARER, "POST", "/files", {"first": {"name": "Ann"}, "second": {"name": "Bo"}})


def sign_in(client_id):
    """Returns the client's new token, and the path of their file."""
    token = call(PREPARER, "POST", f"/clients/{client_id}/token")["token"]
    return token, "/files/" + call(token, "GET", "/me")["file_id"]


@contextlib.contextmanager
def timed(what):
    start = time.monotonic()
    yield
    print(f"{what}: {time.monotonic() - start:.2f} s", flush=True)


@contextlib.contextmanager
def server():
    settings = {**os.environ, "PREPARER_TOKENS": f"pat:{PREPARER}"}
    with open("server.log", "w") as log:
        program = subprocess.Popen([os.environ["PROGRAM"]], env=settings, stdout=log, stderr=log)
    try:
        for _ in range(600):
            assert program.poll() is None, open("server.log").read()
            with contextlib.suppress(OSError):
                call(PREPARER, "GET", "/clients")
                break
            time.sleep(0.1)
        yield
    finally:
        program.terminate()
        program.wait()
