#!/usr/bin/env python3
"""Calls each route on the largest tickets that customers can build up, several times at once."""
import os, subprocess, time
from concurrent.futures import ThreadPoolExecutor
from desk import ADMIN, add_person, call, every_item, ok, server, timed


def add_questions(ticket, authors, readers, body="Hello?"):
    """Adds 999 for each author, straight to the database, which is quicker than asking each."""
    subprocess.run(["psql", os.environ["DATABASE_URL"], "-qc", f"""
        alter table message disable trigger user, enable trigger set_subject;
        insert into message (ticket_id, kind, author_id, readers, body)
        select {ticket}, 'question', author, array{readers}, '{body}'
        from unnest(array{authors}) author, generate_series(1, 999) order by author;
        alter table message enable trigger user"""], check=True)


def at_once(expected, token, path, body=None, winners=0):
    """The winners get 201, and the rest what's expected."""
    began = time.monotonic()
    with ThreadPoolExecutor(12) as pool:
        statuses = sorted(pool.map(lambda _: call(token, path, body)[0], range(12)))
    assert statuses == [201] * winners + [expected] * (12 - winners), (path, statuses)
    print(f"{time.monotonic() - began:6.2f}s 12 of {path}")


with server():
    customers = [add_person("customer") for _ in range(101)]
    (ann_id, ann), everyone = customers[0], [person for person, _ in customers]
    _, gil = add_person("agent")

    # The rest of a page of tickets are full, of messages that have the most readers.
    for _ in range(49):
        full = ok(ann, "/tickets", {"body": "Hello"})["ticket_id"]
        add_questions(full, [ann_id], everyone)

    # Everyone whom one question can reach has filled this one.
    first = ok(ann, "/tickets", {"body": "Outage", "cc": everyone[1:]})
    crowded, last = first["ticket_id"], first["id"] + 101 * 999
    add_questions(crowded, everyone, "[author]")
    ticket = f"/tickets/{crowded}"

    for token in [ann, gil]:
        for path in ["/tickets", f"/tickets?participant={everyone[1]}", ticket, f"{ticket}/messages"]:
            at_once(200, token, path)
    at_once(200, ADMIN, "/queue")
    at_once(409, ann, f"{ticket}/messages", {"body": "Hello?"})
    at_once(409, gil, f"{ticket}/notes", {"body": "Hm"})
    oldest = [first["id"] + i for i in range(1000)]
    reply = {"body": "It's back", "to": everyone[:100], "answers": oldest}
    at_once(409, gil, f"{ticket}/replies", reply, winners=1)
    at_once(409, gil, f"{ticket}/solve", {})
    at_once(409, gil, f"{ticket}/merge", {"into": full})
    at_once(409, gil, f"/tickets/{full}/merge", {"into": crowded})

    newest = [last - i for i in range(999)]
    apart = timed(gil, f"{ticket}/split", {"messages": newest})["id"]
    timed(gil, f"/tickets/{apart}/replies", {"body": "It's back", "to": everyone[-1:], "answers": newest})
    assert ok(gil, f"/tickets/{apart}")["status"] == "pending"

    # This one is too large for a request's memory. Each question has the longest subject, and is
    # copied to 100 colleagues who never write.
    silent = [add_person("customer") for _ in range(100)]
    first = ok(ann, "/tickets", {"body": "Flood", "cc": everyone[1:]})
    huge, last = first["ticket_id"], first["id"] + 101 * 999
    add_questions(huge, everyone, f"{[person for person, _ in silent]} || author", "🌊" * 80)

    # All that it takes to find, read, answer and divide those questions still works.
    assert any(wait["ticket_id"] == huge for wait in every_item(ADMIN, "/queue"))
    for token, subject in [(silent[0][1], "🌊" * 80), (gil, "Flood")]:
        assert len(timed(token, f"/tickets/{huge}/messages")["items"]) == 100
        for path in ["/tickets?status=open", "/tickets"]:
            assert timed(token, path)["items"][0]["subject"] == subject
        for status in ["", "open"]:
            [found] = timed(token, f"/tickets?participant={silent[1][0]}&status={status}")["items"]
            assert (found["id"], found["subject"]) == (huge, subject)

    # Ann is in every ticket but the one that was split off, which is more than a page of them.
    anns = [listed for listed in every_item(gil, "/tickets") if listed["id"] != apart]
    assert list(every_item(gil, f"/tickets?participant={ann_id}")) == anns

    newest = [last - i for i in range(999)]
    apart = timed(gil, f"/tickets/{huge}/split", {"messages": newest})["id"]
    timed(gil, f"/tickets/{apart}/replies", {"body": "It's dry", "to": everyone[-1:], "answers": newest})
    [excerpt] = timed(gil, f"/tickets/{huge}/divide", {"question": last - 999, "parts": [{"quote": "🌊"}]})["excerpts"]
    assert ok(silent[0][1], f"/tickets/{excerpt['ticket_id']}")["subject"] == "🌊"
