"""Starts the built program and calls it, for the scripts here and in slow/."""
import contextlib
import http.client
import json
import os
import subprocess
import time

PREPARER = "the-token-of-the-preparer"
PORT = int(os.environ["PORT"])

# What can be added to one file.
MAX_ITEMS = 10_000


def send(token, method, path, body=None):
    """Returns the reply's status, and its JSON or bytes."""
    headers = {"authorization": f"Bearer {token}"}
    if isinstance(body, dict):
        body, headers["content-type"] = json.dumps(body), "application/json"
    with contextlib.closing(http.client.HTTPConnection("127.0.0.1", PORT, timeout=60)) as connection:
        connection.request(method, path, body, headers)
        reply = connection.getresponse()
        data = reply.read()
    return reply.status, json.loads(data) if "json" in reply.getheader("content-type", "") else data


def call(token, method, path, body=None, expect=None):
    """Returns the reply's JSON or bytes. Its status has to be `expect`, or else a 2xx."""
    status, data = send(token, method, path, body)
    is_expected = status == expect if expect else status // 100 == 2
    assert is_expected, (method, path, status, str(data)[:300])
    return data


def whole_list(token, path):
    page = call(token, "GET", path)
    items = page["items"]
    while "next" in page:
        page = call(token, "GET", f"{path}{'&' if '?' in path else '?'}after={page['next']}")
        items += page["items"]
    return items


def sql(statement):
    subprocess.run(["psql", "-Xq", "-d", os.environ["DATABASE_URL"], "-c", statement], check=True)


def open_file():
    return call(PREPARER, "POST", "/files", {"first": {"name": "Ann"}, "second": {"name": "Bo"}})


def separate(joint_id):
    """Returns the ids of Ann's own file and of Bo's."""
    separated = call(PREPARER, "POST", f"/files/{joint_id}/separation")
    return [separated["first_file_id"], separated["second_file_id"]]


def fill(file_id, count, kinds, title, total_bytes=0, created_at="now()"):
    """Adds `count` items of each kind by SQL, since the routes take half a minute, as in slow/full-file.py.

    They belong to whoever is in the file, and a property is split evenly, so it needs a joint file.
    A # in the title is the item's number. The documents share `total_bytes`, which compress well and so take little disk.
    """
    size, left_over = divmod(total_bytes, count)
    samples = ", ".join(f"('{kind}', {50 if kind == 'property' else 0})" for kind in kinds)
    sql(f"""
        with added as (
            insert into item (file_id, kind, title, owners, first_share, second_share, others_share, created_at)
            select id, kind, replace('{title}', '#', n::text), coalesce(side, 'both'), share, share, 0, {created_at}
            from file, generate_series(1, {count}) n, (values {samples}) sample (kind, share)
            where id = '{file_id}'
            returning file_id, id, kind),
          saved as (
            insert into content
            select id, convert_to(repeat('a', {size} + (row_number() over () <= {left_over})::int), 'UTF8')
            from added where kind = 'document')
        insert into filing (file_id, item_id) select file_id, id from added""")


def sign_in(client_id):
    """Returns the client's new token, and the path of their file."""
    token = call(PREPARER, "POST", f"/clients/{client_id}/token")["token"]
    return token, "/files/" + call(token, "GET", "/me")["file_id"]


@contextlib.contextmanager
def timed(what):
    start = time.monotonic()
    yield
    print(f"{what}: {time.monotonic() - start:.2f} s", flush=True)


@contextlib.contextmanager
def server():
    settings = {**os.environ, "PREPARER_TOKENS": f"pat:{PREPARER}"}
    with open("server.log", "w") as log:
        program = subprocess.Popen([os.environ["PROGRAM"]], env=settings, stdout=log, stderr=log)
    try:
        for _ in range(600):
            assert program.poll() is None, open("server.log").read()
            with contextlib.suppress(OSError):
                call(PREPARER, "GET", "/clients")
                break
            time.sleep(0.1)
        yield
    finally:
        program.terminate()
        program.wait()
