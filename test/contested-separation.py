#!/usr/bin/env python3
"""A separation that takes seconds still ends while others keep writing to the file.

A trigger makes it as slow as a full file's, so that the result doesn't depend on the machine.
"""
import time
from concurrent.futures import ThreadPoolExecutor

from serving import PREPARER, call, open_file, send, server, sign_in, sql, timed

# A separation adds two files, so this makes it take three seconds.
SLOW_SEPARATIONS = """
    create function dawdle() returns trigger language plpgsql as $$
      begin perform pg_sleep(1.5); return new; end $$;
    create trigger dawdle before insert on file
      for each row when (new.joint_id is not null) execute function dawdle()"""


def repeat_until(future, request):
    """Returns the status of each reply."""
    statuses = []
    while not future.done():
        statuses.append(send(*request)[0])
        time.sleep(0.1)
    return statuses


with server(), ThreadPoolExecutor() as pool:
    sql(SLOW_SEPARATIONS)
    bo, joint = sign_in(open_file()["second_client_id"])
    sam = call(PREPARER, "POST", f"{joint}/items", {"kind": "dependent", "title": "Sam", "owners": "first"})
    with timed("dispute"):
        separation = pool.submit(call, PREPARER, "POST", f"{joint}/separation")
        repeat_until(separation, (bo, "POST", f"{joint}/items/{sam['id']}/dispute"))
        separation.result()
