#!/usr/bin/env python3
"""Has staff work on a ticket that 101 colleagues, as many as one question can reach, have each filled."""
import os, subprocess
from desk import add_person, ok, server, timed


def add_questions(ticket, authors, readers):
    """Adds 999 for each author, straight to the database, which is quicker than asking each."""
    subprocess.run(["psql", os.environ["DATABASE_URL"], "-qc", f"""
        alter table message disable trigger user;
        insert into message (ticket_id, kind, author_id, readers, body)
        select {ticket}, 'question', author, array{readers}, 'Hello?'
        from unnest(array{authors}) author, generate_series(1, 999) order by author;
        alter table message enable trigger user"""], check=True)


with server():
    customers = [add_person("customer") for _ in range(101)]
    (ann_id, ann), everyone = customers[0], [person for person, _ in customers]
    _, gil = add_person("agent")

    crowded = ok(ann, "/tickets", {"body": "Outage", "cc": everyone[1:]})["ticket_id"]
    add_questions(crowded, everyone, "[author]")
    ticket, ids = f"/tickets/{crowded}", range(1, 2 + 101 * 999)

    apart = timed(gil, f"{ticket}/split", {"messages": list(ids[-999:])})["id"]
    timed(gil, f"/tickets/{apart}/replies", {"body": "It's back", "to": everyone[-1:]})
    assert ok(gil, f"/tickets/{apart}")["status"] == "pending"
