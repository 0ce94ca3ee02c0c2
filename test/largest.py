#!/usr/bin/env python3
"""Sends the largest input that the limits allow through each route."""
import os
from desk import ADMIN, add_person, call, every_item, file, ok, server, timed

with server():
    customers = [add_person("customer") for _ in range(101)]
    (ann_id, ann), colleagues = customers[0], [person for person, _ in customers[1:]]
    _, gil = add_person("agent")

    # The largest request, whose body has six bytes of JSON for each of its own.
    body, content = "\x01" * 65_536, os.urandom(12_200_000)
    first = timed(ann, "/tickets", {"body": body, "cc": colleagues, "attachments": [file("big", content)]})
    ticket = f"/tickets/{first['ticket_id']}"
    assert timed(ann, "/attachments/1") == content

    # The fullest ticket, less one message for the reply. Its first page has the largest bodies.
    files = [file("🌊" * 255, b"x")] * 10
    moved = [
        ok(ann, f"{ticket}/messages", {"body": body if i < 100 else "Hello?", "cc": colleagues, "attachments": files})["id"]
        for i in range(998)
    ]
    assert len(timed(ann, f"{ticket}/messages")["items"]) == 100
    assert timed(ADMIN, "/queue")["items"][0]["unanswered"] == 999
    before = timed(ann, ticket)
    assert len(before["participants"]) == 101 and len(before["attachments"]) == 9981

    apart = timed(gil, f"{ticket}/split", {"messages": moved})["id"]
    assert len(timed(ann, "/tickets")["items"]) == 2
    timed(gil, f"/tickets/{apart}/merge", {"into": first["ticket_id"]})
    assert timed(ann, f"/tickets/{apart}") == before

    timed(gil, f"{ticket}/replies", {"body": body, "to": [ann_id] + colleagues[:99], "answers": [first["id"]] + moved})
    timed(gil, f"{ticket}/solve", {})
    assert timed(gil, ticket)["status"] == "solved"
    assert call(gil, f"{ticket}/notes", {"body": "One too many"})[0] == 409
    assert sum(1 for _ in every_item(gil, f"{ticket}/messages")) == 1000

    # The largest division, in that full ticket: ten of the longest quotes, each with the largest file.
    # Its id is repeated until the request is nearly 16 MiB.
    parts = [{"quote": body[i:], "attachments": [1] * 425_000} for i in range(1, 11)]
    made = timed(gil, f"{ticket}/divide", {"question": first["id"], "parts": parts})["excerpts"]
    for part, excerpt in zip(parts, made, strict=True):
        [shown] = ok(ann, f"/tickets/{excerpt['ticket_id']}/messages")["items"]
        [copy] = shown["attachments"]
        assert shown["body"] == part["quote"] and ok(ann, f"/attachments/{copy['id']}") == content

    # The largest page, on which every message has ten excerpts.
    for question in moved[:99]:
        ok(gil, f"{ticket}/divide", {"question": question, "parts": [{"quote": body[:i]} for i in range(1, 11)]})
    assert [len(shown["excerpts"]) for shown in timed(ann, f"{ticket}/messages")["items"]] == [10] * 100
