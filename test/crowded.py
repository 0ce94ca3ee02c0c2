#!/usr/bin/env python3
"""Has customers who can't read each other's messages each fill one ticket, and then parts them."""
from desk import ADMIN, add_person, call, every_item, ok, server, timed

CUSTOMERS = 4

with server():
    customers = [add_person("customer") for _ in range(CUSTOMERS)]
    _, gil = add_person("agent")
    first = ok(customers[0][1], "/tickets", {"body": "Outage", "cc": [person for person, _ in customers]})
    ticket = f"/tickets/{first['ticket_id']}"

    # Each gets the same room, however full the others have made it.
    asked = {}
    for person, token in customers:
        asked[person] = [ok(token, f"{ticket}/messages", {"body": "Hello?"})["id"] for _ in range(999)]
        assert call(token, f"{ticket}/messages", {"body": "One too many"})[0] == 409

    assert len(timed(gil, ticket)["participants"]) == CUSTOMERS
    assert len(timed(gil, "/tickets")["items"]) == 1
    assert sum(entry["unanswered"] for entry in every_item(ADMIN, "/queue")) == 1 + 999 * CUSTOMERS

    for person, _ in customers:
        apart = timed(gil, f"{ticket}/split", {"messages": asked[person]})["id"]
        ok(gil, f"/tickets/{apart}/replies", {"body": "It's back", "to": [person], "answers": asked[person]})
    assert [(e["ticket_id"], e["unanswered"]) for e in every_item(ADMIN, "/queue")] == [(first["ticket_id"], 1)]
