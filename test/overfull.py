#!/usr/bin/env python3
"""Calls each route on the largest tickets that customers can build up, several times at once."""
import time
from concurrent.futures import ThreadPoolExecutor
from desk import ADMIN, add_person, add_questions, call, every_item, ok, server, timed


def at_once(expected, token, path, body=None, winners=0):
    """The winners get 201, and the rest what's expected."""
    began = time.monotonic()
    with ThreadPoolExecutor(12) as pool:
        statuses = sorted(pool.map(lambda _: call(token, path, body)[0], range(12)))
    assert statuses == [201] * winners + [expected] * (12 - winners), (path, statuses)
    print(f"{time.monotonic() - began:6.2f}s 12 of {path}")


with server():
    customers = [add_person("customer") for _ in range(101)]
    (ann_id, ann), everyone = customers[0], [person for person, _ in customers]
    _, gil = add_person("agent")

    # The rest of a page of tickets are full, of messages that have the most readers.
    for _ in range(49):
        full = ok(ann, "/tickets", {"body": "Hello"})["ticket_id"]
        add_questions(full, [ann_id], everyone)

    # Everyone whom one question can reach has filled this one.
    first = ok(ann, "/tickets", {"body": "Outage", "cc": everyone[1:]})
    crowded, last = first["ticket_id"], first["id"] + 101 * 999
    add_questions(crowded, everyone, "[author]")
    ticket = f"/tickets/{crowded}"

    for token in [ann, gil]:
        for path in ["/tickets", f"/tickets?participant={everyone[1]}", ticket, f"{ticket}/messages"]:
            at_once(200, token, path)
    at_once(200, ADMIN, "/queue")
    at_once(409, ann, f"{ticket}/messages", {"body": "Hello?"})
    at_once(409, gil, f"{ticket}/notes", {"body": "Hm"})
    oldest = [first["id"] + i for i in range(1000)]
    reply = {"body": "It's back", "to": everyone[:100], "answers": oldest}
    at_once(409, gil, f"{ticket}/replies", reply, winners=1)
    at_once(409, gil, f"{ticket}/solve", {})
    at_once(409, gil, f"{ticket}/merge", {"into": full})
    at_once(409, gil, f"/tickets/{full}/merge", {"into": crowded})

    newest = [last - i for i in range(999)]
    apart = timed(gil, f"{ticket}/split", {"messages": newest})["id"]
    timed(gil, f"/tickets/{apart}/replies", {"body": "It's back", "to": everyone[-1:], "answers": newest})
    assert ok(gil, f"/tickets/{apart}")["status"] == "pending"

    # Ann is in every ticket but the one that was split off.
    anns = [listed for listed in every_item(gil, "/tickets") if listed["id"] != apart]
    assert list(every_item(gil, f"/tickets?participant={ann_id}")) == anns
