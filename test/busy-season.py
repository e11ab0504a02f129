#!/usr/bin/env python3
"""Many couples separate at once, and the largest document makes it through a separation."""
import os
from concurrent.futures import ThreadPoolExecutor

from serving import PREPARER, call, open_file, server, sign_in, timed, whole_list


def separate_a_couple(document):
    opened = open_file()
    _, joint = sign_in(opened["first_client_id"])
    shared = call(PREPARER, "POST", f"{joint}/documents?title=Return&is_joint_return=true", document)
    sam = call(PREPARER, "POST", f"{joint}/items", {"kind": "dependent", "title": "Sam", "owners": "both"})
    deed = call(PREPARER, "POST", f"{joint}/items", {"kind": "request", "title": "Deed", "owners": "both"})
    assert call(PREPARER, "POST", f"{joint}/separation")["questions"] == 1

    ann, anns_file = sign_in(opened["first_client_id"])
    bo, bos_file = sign_in(opened["second_client_id"])
    call(PREPARER, "PUT", f"{joint}/items/{sam['id']}/decision", {"owners": "second"})
    call(ann, "POST", f"{anns_file}/documents?title=Scan&answers={deed['id']}", b"a scan")
    assert whole_list(ann, "/me/owed") == [] and len(whole_list(bo, "/me/owed")) == 1
    assert [item["title"] for item in whole_list(bo, f"{bos_file}/items")] == ["Return", "Sam", "Deed"]
    assert call(bo, "GET", f"{bos_file}/documents/{shared['id']}") == document


with server():
    with timed("a document of 20 MiB"):
        separate_a_couple(os.urandom(20 << 20))
    with timed("100 couples, 8 at a time"), ThreadPoolExecutor(8) as pool:
        list(pool.map(separate_a_couple, [b"a return"] * 100))
