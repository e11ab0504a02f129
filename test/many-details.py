#!/usr/bin/env python3
"""A client and two preparers change the longest details at once, and none undoes another's."""
from concurrent.futures import ThreadPoolExecutor

from serving import PREPARER, call, open_file, send, server, sign_in, timed

with server(), timed("200 races"), ThreadPoolExecutor(4) as pool:
    client_id = open_file()["first_client_id"]
    ann, _ = sign_in(client_id)
    saved = {"name": "Ann"}
    for n in range(200):
        name = f"{n:03}" + "📄" * 197
        email, phone, address = (f"{n:03}" + letter * 497 for letter in "éñ📄")
        writes = [
            (PREPARER, "PUT", f"/clients/{client_id}/details", {"name": name}),
            (PREPARER, "PUT", f"/clients/{client_id}/details", {"email": email}),
            (ann, "PUT", "/me/details", {"phone": phone}),
            (ann, "PUT", "/me/details", {"name": saved["name"], "address": address}),
        ]
        statuses = list(pool.map(lambda write: send(*write)[0], writes))
        assert statuses in ([204, 204, 204, 204], [204, 204, 204, 403]), statuses

        saved.update(name=name, email=email, phone=phone)
        if statuses[3] == 204:
            saved["address"] = address
        assert call(ann, "GET", "/me")["details"] == saved, n
