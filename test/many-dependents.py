#!/usr/bin/env python3
"""A second dependent of the same title, new or corrected, is refused in real races and among three full files."""
from concurrent.futures import ThreadPoolExecutor

from serving import MAX_ITEMS, PREPARER, call, fill, open_file, send, separate, server, sql, timed, whole_list

LONG_NAME = "ᾇ" * 190  # A letter with three accents is slow to compare.


def add_dependent(file_id, title):
    """Returns False if it's refused as a duplicate."""
    status, reply = send(PREPARER, "POST", f"/files/{file_id}/items", {"kind": "dependent", "title": title})
    assert status == 201 or (status == 409 and "duplicate_dependent" in str(reply)), (status, reply)
    return status == 201


def correct_dependent(file_id, item_id, title):
    """Returns False if it's refused as a duplicate."""
    status, reply = send(PREPARER, "PUT", f"/files/{file_id}/items/{item_id}/title", {"title": title})
    assert status == 204 or (status == 409 and "duplicate_dependent" in str(reply)), (status, reply)
    return status == 204


def leave_room_for_one(file_id, name):
    fill(file_id, MAX_ITEMS - 1, ["dependent"], f"{name} #")


with server():
    with timed("50 races"), ThreadPoolExecutor(4) as pool:
        for _ in range(50):
            own_ids = separate(open_file()["id"])
            assert sum(pool.map(add_dependent, own_ids * 2, ["Zoë", "ZOË", " zoë", "Zoë "])) == 1

    with timed("50 races with corrections"), ThreadPoolExecutor(4) as pool:
        own_ids = separate(open_file()["id"])
        item_ids = [call(PREPARER, "POST", f"/files/{id}/items", {"kind": "dependent", "title": id})["id"] for id in own_ids]
        for n in range(50):
            titles = [f"Zoë {n}", f"ZOË {n}"]
            corrected = pool.map(correct_dependent, own_ids, item_ids, titles)
            assert sum(pool.map(add_dependent, own_ids, titles)) + sum(corrected) == 1

    joint_id = open_file()["id"]
    leave_room_for_one(joint_id, f"{LONG_NAME} ours")
    anns_id, bos_id = separate(joint_id)
    leave_room_for_one(anns_id, f"{LONG_NAME} hers")
    leave_room_for_one(bos_id, f"{LONG_NAME} his")
    with timed("four titles among 30,000"):
        for whose in ["OURS", "HERS", "HIS"]:
            assert not add_dependent(bos_id, f"{LONG_NAME} {whose} {MAX_ITEMS - 1}")
        assert add_dependent(bos_id, "Kim")

    # This is as if each of the joint file's had been corrected in Ann's file, so it has two titles.
    sql(f"update item set second_title = replace(title, 'ours', 'kept') where file_id = '{joint_id}'")
    item_id = call(PREPARER, "GET", f"/files/{bos_id}/items")["items"][0]["id"]
    with timed("a correction among 40,000 titles"):
        assert correct_dependent(bos_id, item_id, "ᾇ" * 200)
    with timed("a full joint file with two titles for each item"):
        entries = whole_list(PREPARER, f"/files/{joint_id}/items")
        assert len(entries) == MAX_ITEMS - 1
        assert all(e["first_title"] == e["title"] == e["second_title"].replace("kept", "ours") for e in entries)
