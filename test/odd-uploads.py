#!/usr/bin/env python3
"""Uploads that a scene can't send: with headers that are missing, empty, repeated or not UTF-8."""
import contextlib
import http.client
import os

from serving import PORT, call, open_file, server, sign_in, whole_list

PDF, FORM = b"Content-Type: application/pdf", b"Content-Type: multipart/form-data; boundary=x"
IDENTITY, GZIP = b"Content-Encoding: identity", b"Content-Encoding: gzip"
PART = b"Content-Range: bytes 0-2/11"
LATIN_1_NAME = b'; name="Ren\xe9e.pdf"'
CASES = [
    ([], 201),
    ([b"Content-Type: ", b"Content-Encoding: "], 201),
    ([PDF, PDF, IDENTITY, IDENTITY], 201),
    ([PDF + LATIN_1_NAME], 201),
    ([FORM, PDF], 415),
    ([PDF, FORM], 415),
    ([FORM + LATIN_1_NAME], 415),
    ([GZIP, IDENTITY], 415),
    ([IDENTITY, GZIP], 415),
    ([PART, PART], 400),
]


def upload(token, file, headers, body):
    with contextlib.closing(http.client.HTTPConnection("127.0.0.1", PORT, timeout=60)) as connection:
        connection.putrequest("POST", f"{file}/documents?title=Scan")
        connection.putheader("authorization", f"Bearer {token}")
        connection.putheader("content-length", len(body))
        for header in headers:
            connection.putheader(*header.split(b": ", 1))
        connection.endheaders(body)
        return connection.getresponse().status


with server():
    largest = os.urandom(20 << 20)
    for headers, status in CASES:
        ann, file = sign_in(open_file()["first_client_id"])
        assert upload(ann, file, headers, largest) == status, headers
        saved = [call(ann, "GET", f"{file}/documents/{item['id']}") for item in whole_list(ann, f"{file}/items")]
        assert saved == ([largest] if status == 201 else []), headers
