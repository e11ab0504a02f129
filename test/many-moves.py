#!/usr/bin/env python3
"""Moves race each other and other writes, and the largest document moves between full files."""
import os
from concurrent.futures import ThreadPoolExecutor

from serving import MAX_ITEMS, PREPARER, call, fill, open_file, send, separate, server, sign_in, timed, whole_list

MAX_BYTES = 1 << 30
MAX_DOCUMENT_BYTES = 20 << 20
ROUNDS = 40


def upload(file_id, document, expect=201):
    return call(PREPARER, "POST", f"/files/{file_id}/documents?title=Scan", document, expect).get("id")


def move(file_id, item_id, **body):
    return send(PREPARER, "POST", f"/files/{file_id}/items/{item_id}/move", body)[0]


def race():
    """Four preparers pass one answer to and fro, while its request is decided and both clients upload."""
    opened = open_file()
    joint = f"/files/{opened['id']}"
    deed = call(PREPARER, "POST", f"{joint}/items", {"kind": "request", "title": "Deed", "owners": "both"})["id"]
    own_ids = separate(opened["id"])
    clients = [sign_in(opened["first_client_id"]), sign_in(opened["second_client_id"])]
    paper = upload(own_ids[0], b"a deed")

    def keep_moving(file_id):
        return [move(file_id, paper, answers=deed) for _ in range(ROUNDS)]

    def keep_sending(request):
        return [call(*request) for _ in range(ROUNDS)]

    writes = [(token, "POST", f"{file}/documents?title=Mine", b"mine") for token, file in clients]
    writes.append((PREPARER, "PUT", f"{joint}/items/{deed}/decision", {"owners": "both"}))
    with ThreadPoolExecutor(7) as pool:
        others = pool.map(keep_sending, writes)
        statuses = sum(pool.map(keep_moving, own_ids * 2), [])
        list(others)

    # None gets 404 if they happen to take turns. The record shows whether they did.
    assert set(statuses) - {404} == {204}, statuses
    moved = statuses.count(204)
    record = whole_list(PREPARER, f"/moves?limit=7&file_id={opened['id']}")
    assert [entry["to"] for entry in record] == (["second", "first"] * moved)[:moved], record
    for side, (token, file) in enumerate(clients):
        has_paper = side == moved % 2
        ids = [item["id"] for item in whole_list(token, f"{file}/items?kind=document")]
        assert (paper in ids) == has_paper and len(ids) == ROUNDS + has_paper
        assert (whole_list(token, "/me/owed") == []) == has_paper


def leave_room(file_id, free_bytes):
    """It also leaves room for two items."""
    fill(file_id, MAX_ITEMS - 2, ["document"], "Receipt", total_bytes=MAX_BYTES - free_bytes)


with server():
    with timed("five races"):
        for _ in range(5):
            race()

    anns_id, bos_id = separate(open_file()["id"])
    with timed("filling two files"), ThreadPoolExecutor(2) as pool:
        list(pool.map(leave_room, [anns_id, bos_id], [MAX_DOCUMENT_BYTES + 1, MAX_DOCUMENT_BYTES]))
    document = os.urandom(MAX_DOCUMENT_BYTES)
    largest, one_byte = upload(anns_id, document), upload(bos_id, b"a")
    with timed("four moves between them"):
        assert move(anns_id, largest) == 409
        assert move(bos_id, one_byte) == 204
        assert move(anns_id, largest) == 204
        assert move(anns_id, one_byte) == 409
    assert call(PREPARER, "GET", f"/files/{bos_id}/documents/{largest}") == document
    upload(bos_id, b"a", expect=409)
    upload(anns_id, document)
