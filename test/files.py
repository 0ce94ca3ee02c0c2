#!/usr/bin/env python3
"""Opens tickets that customers have filled with files, whose names take the most room."""
from desk import add_person, add_questions, ok, server, timed

COLLEAGUES = 14

with server():
    customers = [add_person("customer") for _ in range(COLLEAGUES)]
    everyone = [person for person, _ in customers]
    _, gil = add_person("agent")

    # The first name is the longest as JSON, and the second as bytes.
    for i, name in enumerate(["\x01" * 255, "🌊" * 255]):
        ticket = ok(customers[0][1], "/tickets", {"body": "Outage", "cc": everyone})["ticket_id"]
        add_questions(ticket, everyone, "[author]", "Look", file_name=name)
        ids = range(1 + i * COLLEAGUES * 9990, 1 + (i + 1) * COLLEAGUES * 9990)

        shown = timed(gil, f"/tickets/{ticket}")
        assert [(file["id"], file["name"]) for file in shown["attachments"]] == [(id, name) for id in ids[:10_000]]
        assert shown["has_more_attachments"] is True
        assert ok(gil, f"/attachments/{ids[-1]}") == b"x"

        # The last colleague's files come after all the others, which don't count against theirs.
        shown = timed(customers[-1][1], f"/tickets/{ticket}")
        assert [file["id"] for file in shown["attachments"]] == list(ids[-9990:])
        assert "has_more_attachments" not in shown
