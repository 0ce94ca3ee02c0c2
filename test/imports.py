#!/usr/bin/env python3
"""Has one program commit an excerpt while another is in the middle of adding a file to it."""
import os, subprocess, time
from desk import add_person, file, ok, server

PSQL = ["psql", os.environ["DATABASE_URL"], "-qAt", "-v", "ON_ERROR_STOP=1"]


def wait_for_lock(is_granted):
    query = f"""
        select count(*) from pg_locks join pg_database on pg_database.oid = database
        where datname = current_database() and locktype = 'advisory' and objid = 7 and granted = {is_granted}"""
    for _ in range(300):
        if subprocess.check_output([*PSQL, "-c", query]).strip() == b"1":
            return
        time.sleep(0.1)
    raise TimeoutError("an import never reached its lock")


with server():
    _, ann = add_person("customer")
    ok(ann, "/tickets", {"body": "No power. No water.", "attachments": [file("own.txt", b"hers")]})
    for excerpt, content in [(100, "hers"), (101, "not hers")]:
        with subprocess.Popen(PSQL, stdin=subprocess.PIPE, text=True) as first:
            print(f"""
                begin;
                insert into message (id, ticket_id, kind, author_id, readers, sent_at, body, excerpt_of)
                select {excerpt}, 1, kind, author_id, readers, sent_at, 'No water.', id from message where id = 1;
                select pg_advisory_xact_lock(7);""", file=first.stdin, flush=True)
            wait_for_lock(is_granted=True)

            # The file is added before its excerpt can be seen, and its statement ends afterwards.
            second = subprocess.Popen([*PSQL, "-c", f"""
                with added as (
                  insert into attachment (message_id, name, content)
                  values ({excerpt}, 'own.txt', '{content}') returning id)
                select pg_advisory_xact_lock(7) from added"""])
            wait_for_lock(is_granted=False)
            first.communicate("commit;")

        assert first.returncode == 0
        assert (second.wait() == 0) == (content == "hers"), content

    thread = ok(ann, "/tickets/1/messages")["items"]
    assert [len(message["attachments"]) for message in thread] == [1, 1, 0]
