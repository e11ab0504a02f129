#!/usr/bin/env python3
"""A large file's lists are fast just after it's separated, when Postgres has no statistics on it.

Each list is timed against itself once there are statistics, so the machine's speed matters little.
A second join to the filings once made it at least twenty times slower.
"""
import time

from serving import PREPARER, call, open_file, server, sign_in, sql, timed, whole_list

TABLES = ["file", "client", "item", "filing"]
OF_EACH_KIND = 3333
MAX_SLOWDOWN = 8  # It is usually about 2.
MAX_SECONDS = 8  # This catches a list that's slow either way. One usually takes half a second.


def gather_statistics():
    sql(f"analyze {', '.join(TABLES)}")


def open_large_file():
    """Adding these through the routes takes half a minute, as slow/full-file.py does."""
    opened = open_file()
    sql(f"""
        with added as (
          insert into item (file_id, kind, title, owners, first_share, second_share, others_share, created_at)
          select '{opened["id"]}', kind, repeat('a', 200), 'both', share, share, 0, clock_timestamp()
          from generate_series(1, {OF_EACH_KIND}),
            (values ('request', 0), ('dependent', 0), ('property', 50)) sample (kind, share)
          returning file_id, id)
        insert into filing (file_id, item_id) select * from added""")
    return opened


def seconds_to_read(token, path, size):
    start = time.monotonic()
    items = whole_list(token, path)
    assert len(items) == len({item["id"] for item in items}) == size, (path, len(items))
    return time.monotonic() - start


def best_time(a_list):
    return min(seconds_to_read(*a_list) for _ in range(3))


def separate_and_read(opened):
    with timed("the separation"):
        call(PREPARER, "POST", f"/files/{opened['id']}/separation")
    bo, bos_file = sign_in(opened["second_client_id"])
    lists = {
        "items": (bo, f"{bos_file}/items", 2 * OF_EACH_KIND),
        "owed": (bo, "/me/owed", OF_EACH_KIND),
        "questions": (PREPARER, f"/questions?file_id={opened['id']}", OF_EACH_KIND),
    }

    at_first = {name: best_time(a_list) for name, a_list in lists.items()}
    gather_statistics()
    for name, a_list in lists.items():
        later = best_time(a_list)
        report = f"{name}: {at_first[name]:.2f} s, and {later:.2f} s with statistics"
        print(report, flush=True)
        assert at_first[name] < MAX_SLOWDOWN * later + 0.5, report
        assert max(at_first[name], later) < MAX_SECONDS, report


with server():
    for table in TABLES:
        sql(f"alter table {table} set (autovacuum_enabled = false)")

    # At first, Postgres only knows of small files.
    for _ in range(50):
        joint = f"/files/{open_file()['id']}"
        for _ in range(5):
            call(PREPARER, "POST", f"{joint}/items", {"kind": "request", "title": "W-2", "owners": "both"})
        call(PREPARER, "POST", f"{joint}/separation")
    gather_statistics()
    separate_and_read(open_large_file())

    # This time it knows of the joint file, but not of the two that it becomes.
    known = open_large_file()
    gather_statistics()
    separate_and_read(known)
