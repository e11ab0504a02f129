#!/usr/bin/env python3
"""Fills a file to each of its limits, and separates it. It takes a few minutes and 2 GB of disk.

It needs the built program in PROGRAM, a free port in PORT and an empty database in DATABASE_URL.
"""
import os
import sys

sys.path.insert(0, os.path.join(os.path.dirname(os.path.abspath(__file__)), "..", "test"))
from serving import MAX_ITEMS, PREPARER, call, open_file, server, sign_in, timed, whole_list

TITLE = "é" * 200
SAMPLES = [
    {"kind": "request", "title": TITLE, "owners": "both"},
    {"kind": "dependent", "title": TITLE, "owners": "both"},
    {"kind": "property", "title": TITLE, "shares": {"first": 50, "second": 50}},
]

with server():
    opened = open_file()
    token, joint = sign_in(opened["first_client_id"])
    upload = f"{joint}/documents?title=Scan&owners=both"

    with timed("1 GiB of documents"):
        scan = os.urandom(16 << 20)
        for _ in range(63):
            call(token, "POST", upload, scan)
        call(token, "POST", upload, scan + b"!", expect=409)
        call(token, "POST", upload, scan[1000:])
        for _ in range(1000):
            call(token, "POST", upload, b"a")
        call(token, "POST", upload, b"a", expect=409)

    added = [SAMPLES[i % 3] for i in range(MAX_ITEMS - 1064)]
    with timed("the other items"):
        for i, item in enumerate(added):
            call(PREPARER, "POST", f"{joint}/items", {**item, "title": f"{TITLE[4:]}{i:04}"})
        call(PREPARER, "POST", f"{joint}/items", SAMPLES[0], expect=409)

    requests, dependents = added.count(SAMPLES[0]), added.count(SAMPLES[1])
    with timed("the separation"):
        assert call(PREPARER, "POST", f"{joint}/separation")["questions"] == dependents
    with timed("signing in"):
        bo, bos_file = sign_in(opened["second_client_id"])
    with timed("every page of three lists"):
        assert len(whole_list(bo, f"{bos_file}/items")) == MAX_ITEMS - dependents
        assert len(whole_list(bo, "/me/owed")) == requests
        questions = whole_list(PREPARER, "/questions")
    with timed("a decision, and an upload to the new file"):
        call(PREPARER, "PUT", f"{joint}/items/{questions[0]['id']}/decision", {"owners": "first"})
        call(bo, "POST", f"{bos_file}/documents?title=Lease", b"a lease")
    with timed("one client fills their own file"):
        for _ in range(MAX_ITEMS - 1):
            call(bo, "POST", f"{bos_file}/documents?title=Receipt", b"a receipt")
        call(bo, "POST", f"{bos_file}/documents?title=Receipt", b"a receipt", expect=409)
