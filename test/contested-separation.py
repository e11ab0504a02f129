#!/usr/bin/env python3
"""A separation that takes seconds still ends while others keep writing to the file.

A trigger makes it as slow as a full file's, so that the result doesn't depend on the machine.
"""
import time
from concurrent.futures import ThreadPoolExecutor

from serving import PREPARER, call, open_file, send, separate, server, sign_in, sql, timed

# A separation adds two files, so this makes it take three seconds.
SLOW_SEPARATIONS = """
    create function dawdle() returns trigger language plpgsql as $$
      begin perform pg_sleep(1.5); return new; end $$;
    create trigger dawdle before insert on file
      for each row when (new.joint_id is not null) execute function dawdle()"""


def repeat_until(future, request):
    """Returns the status of each reply."""
    statuses = []
    while not future.done():
        statuses.append(send(*request)[0])
        time.sleep(0.1)
    return statuses


def writes_to(opened):
    """Returns each write that a client can make, and a preparer's, with its status before and after the separation."""
    bo, joint = sign_in(opened["second_client_id"])
    deed = call(PREPARER, "POST", f"{joint}/items", {"kind": "request", "title": "Deed"})["id"]
    return {
        "a dispute": ((bo, "POST", f"{joint}/items/{deed}/dispute"), 204, 401),
        "an upload": ((bo, "POST", f"{joint}/documents?title=Scan", b"a scan"), 201, 401),
        "new details": ((bo, "PUT", "/me/details", {"name": "Bo"}), 204, 401),
        "a new item": ((PREPARER, "POST", f"{joint}/items", {"kind": "income", "title": "Job"}), 201, 409),
    }


def separate_during(write, pool):
    opened = open_file()
    request, before, after = writes_to(opened)[write]
    stranger, their_file = sign_in(open_file()["first_client_id"])

    separation = pool.submit(separate, opened["id"])
    elsewhere = pool.submit(repeat_until, separation, (stranger, "POST", f"{their_file}/documents?title=A", b"a"))
    statuses = repeat_until(separation, request)
    separation.result()
    saved = statuses.count(before)
    assert statuses == [before] * saved + [after] * (len(statuses) - saved), statuses
    assert set(elsewhere.result()) == {201}, elsewhere.result()


with server(), ThreadPoolExecutor(2) as pool:
    sql(SLOW_SEPARATIONS)
    for write in writes_to(open_file()):
        with timed(write):
            separate_during(write, pool)
