#!/usr/bin/env python3
"""A large file's lists are fast just after it's separated, when Postgres has no statistics on it.

Each list is timed against itself once there are statistics, so the machine's speed matters little.
A second join to the filings once made it at least twenty times slower.
"""
import time

from serving import PREPARER, call, fill, open_file, separate, server, sign_in, sql, timed, whole_list

TABLES = ["file", "client", "item", "filing"]
OF_EACH_KIND = 3333
MAX_SLOWDOWN = 8  # It is usually about 2.
MAX_SECONDS = 8  # This catches a list that's slow either way. One usually takes half a second.


def gather_statistics():
    sql(f"analyze {', '.join(TABLES)}")


def open_large_file():
    opened = open_file()
    fill(opened["id"], OF_EACH_KIND, ["request", "dependent", "property"], "a" * 200, created_at="clock_timestamp()")
    return opened


def seconds_to_read(token, path, size):
    start = time.monotonic()
    items = whole_list(token, path)
    assert len(items) == len({item["id"] for item in items}) == size, (path, len(items))
    return time.monotonic() - start


def best_time(a_list):
    return min(seconds_to_read(*a_list) for _ in range(3))


def separate_and_read(opened):
    with timed("the separation"):
        separate(opened["id"])
    bo, bos_file = sign_in(opened["second_client_id"])
    lists = {
        "items": (bo, f"{bos_file}/items", 2 * OF_EACH_KIND),
        "owed": (bo, "/me/owed", OF_EACH_KIND),
        "questions": (PREPARER, f"/questions?file_id={opened['id']}", OF_EACH_KIND),
    }

    at_first = {name: best_time(a_list) for name, a_list in lists.items()}
    gather_statistics()
    for name, a_list in lists.items():
        later = best_time(a_list)
        report = f"{name}: {at_first[name]:.2f} s, and {later:.2f} s with statistics"
        print(report, flush=True)
        assert at_first[name] < MAX_SLOWDOWN * later + 0.5, report
        assert max(at_first[name], later) < MAX_SECONDS, report


with server():
    for table in TABLES:
        sql(f"alter table {table} set (autovacuum_enabled = false)")

    # At first, Postgres only knows of small files.
    for _ in range(50):
        joint_id = open_file()["id"]
        for _ in range(5):
            call(PREPARER, "POST", f"/files/{joint_id}/items", {"kind": "request", "title": "W-2", "owners": "both"})
        separate(joint_id)
    gather_statistics()
    separate_and_read(open_large_file())

    # This time it knows of the joint file, but not of the two that it becomes.
    known = open_large_file()
    gather_statistics()
    separate_and_read(known)
