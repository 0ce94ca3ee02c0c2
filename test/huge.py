#!/usr/bin/env python3
"""Lists, reads, splits and divides a ticket that's too large for a request's memory."""
from desk import ADMIN, add_person, add_questions, every_item, ok, server, timed

with server():
    customers = [add_person("customer") for _ in range(101)]
    (ann_id, ann), everyone = customers[0], [person for person, _ in customers]
    _, gil = add_person("agent")
    for _ in range(50):
        ok(ann, "/tickets", {"body": "Hello"})

    # Each question has the longest subject, and is copied to 100 colleagues who never write.
    silent = [add_person("customer") for _ in range(100)]
    first = ok(ann, "/tickets", {"body": "Flood", "cc": everyone[1:]})
    huge, last = first["ticket_id"], first["id"] + 101 * 999
    add_questions(huge, everyone, f"{[person for person, _ in silent]} || author", "🌊" * 80)

    # All that it takes to find, read, answer and divide those questions still works.
    assert any(wait["ticket_id"] == huge for wait in every_item(ADMIN, "/queue"))
    for token, subject in [(silent[0][1], "🌊" * 80), (gil, "Flood")]:
        assert len(timed(token, f"/tickets/{huge}/messages")["items"]) == 100
        for path in ["/tickets?status=open", "/tickets"]:
            assert timed(token, path)["items"][0]["subject"] == subject
        for status in ["", "open"]:
            [found] = timed(token, f"/tickets?participant={silent[1][0]}&status={status}")["items"]
            assert (found["id"], found["subject"]) == (huge, subject)

    # Ann is in every ticket, which is more than a page of them.
    anns = list(every_item(gil, "/tickets"))
    assert list(every_item(gil, f"/tickets?participant={ann_id}")) == anns

    newest = [last - i for i in range(999)]
    apart = timed(gil, f"/tickets/{huge}/split", {"messages": newest})["id"]
    timed(gil, f"/tickets/{apart}/replies", {"body": "It's dry", "to": everyone[-1:], "answers": newest})
    [excerpt] = timed(gil, f"/tickets/{huge}/divide", {"question": last - 999, "parts": [{"quote": "🌊"}]})["excerpts"]
    assert ok(silent[0][1], f"/tickets/{excerpt['ticket_id']}")["subject"] == "🌊"
