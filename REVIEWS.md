# Reviews

## 2027-01-07, at 5778a4e
**No bug was found.** One figure in NOTES.md is too hopeful, which is the first point for the owner below.

### What was tried
All of it ran against the real server and Postgres. The 300,000 tickets, and the three comparisons at the end of point 1, were loaded by SQL.
- **Rules that meet.** 30 random histories of questions, replies, notes, merges, splits, divisions and solves, compared with a new model that was written from the spec and the notes. Each person's tickets, old links, paged threads and filtered lists agreed, and so did the queue. README.md's example runs as shown.
- **Odd input.** NUL, lone surrogates, Unicode spaces and line ends, hostile file names, bad base64, the edges of ids, `participant` and `limit`, another list's `after`, and the last byte of a quota.
- **Strangers and repeats.** The routes with no token, a bad one and the wrong role. One `Idempotency-Key` from two people, and for two requests. Reads and writes that were held open while their token was replaced.
- **At once, and a restart.** 64 callers at a time, and 400 races of a follow-up against a merge. The server was killed during 6,000 writes that were retried by key, and none was lost or doubled.
- **Size.** The largest pages, files and divisions, up to 32 at a time, and an upload that took 40 seconds. With 300,000 tickets, and 60,000 of them one customer's, every list took under a second.

### For the owner to decide
NOTES.md names each of these gaps.
1. **A ticket can become too large to open with 14 customers' files, where NOTES.md says "at worst with some 50".** One customer copies in 13 colleagues. Each then follows up 999 times, with 10 one-byte files whose names are 255 of U+0001. After the 14th, an agent's `GET /tickets/:id` gets 507. It takes intent: 20 customers with names of 255 letters still got 200. The ticket could still be listed, paged and split. Is it enough to correct the figure? The one for questions was about right, with 200 at 90 customers and 507 at 100.
2. **A colleague can fill my ticket.** Ann asks a question and copies in Al, who follows up 999 times and copies her in. Her next follow-up there gets 409, and so does the agent's reply to her, until an agent splits the ticket. She can still open another. Should a reply to a waiting question be let into a full ticket?
3. **Colleagues whose tickets were merged can't find them by each other's id.** Ann and Al each open a ticket with no `cc`. An agent merges the two and sends one reply to both. Ann's `GET /tickets?participant=` with Al's id is empty, while the agent's has the ticket. Read literally, TICKET.md would list it for her too. This is the open question in NOTES.md, and the present answer is the one that keeps strangers hidden.

## 2027-01-07, at a4d89a3
**One small bug was found, in a rule of the database.** No HTTP request can reach it, and no bug was found in the routes.

### The bug: another program can give an excerpt a file that isn't its original's
**Input.** On a new database, Ann opens ticket 1 with `"No power. No water."` and no files. Another program, such as an import that has its own ids, then adds an excerpt and a file in one statement:

    with excerpt as (
      insert into message (id, ticket_id, kind, author_id, readers, sent_at, body, excerpt_of)
      select 100, 1, kind, author_id, readers, sent_at, 'No water.', id from message where id = 1)
    insert into attachment (message_id, name, content) values (100, 'other.txt', 'not hers');

**The right answer** is a refusal. README.md says that the database checks, "whichever program writes", that an excerpt has "only copies of" its original's files, and that's part of rule 10 in NOTES.md. The same two inserts are refused when they're sent as two statements, or when the file takes its id from `returning`.

**What it did.** The statement was committed, as the app's ordinary role. Ann's `GET /tickets/1/messages` then showed `other.txt` on the excerpt of a question that has no files, and she could download it.

### What was tried
This review looked where the last one didn't. All of it ran against the real server and Postgres.
- **An upgrade.** The first version (27b4e16) filled a database with a random history. After the upgrade, everyone's lists, tickets, threads and old links were the same, and so were the queue and a repeat by key. The two versions then served random calls side by side, with no 5xx.
- **Trouble with the database.** Its connections were cut at random for 12 seconds of busy calls. Some got 503, no accepted question was lost or changed, and the queue still matched the threads. A `pg_dump` and restore changed no view. With 40 ms to the database, a full page of tickets and each change to a full ticket took under 3 seconds. Another time zone, `DateStyle` and `bytea_output` changed nothing.
- **Large moves on a busy desk.** Splitting off 998 messages of 64 KiB and merging them back each took under 3 seconds beside 20 callers who wrote without pause. Nobody was refused.
- **Lopsided data,** loaded by SQL and analyzed: 1.9 million messages, three tickets of 100,000, a customer in 200,000 tickets, and 200,000 old links. Lists, threads, old links and the queue each took under 1.5 seconds.
- **Requests.** Repeated, unknown and wrongly typed JSON fields, quotes that are slow to search for, empty and identical files, a stranger's `HEAD` and `Range`, and a download and an upload that each took three minutes.
- **Two copies.** Odd keys, 24 calls at once with one key, a solve that was repeated after a later reply, and a token that was replaced on one copy and at once tried on the other.
- **Other writers.** Truncating, and changing readers, subjects, answers, excerpts and files by SQL. Only the statement above had any effect.

### For the owner to decide
The last review's three points still stand. These two aren't in README.md or NOTES.md.
1. **An `Idempotency-Key` lasts a day.** README.md says that a write which is sent again with its key isn't done twice, and gives no limit. With the stored key made a day older by SQL, the same `POST /tickets` opened a second ticket. That's the server library's rule, but a mail gateway may retry for longer. Is it enough to say so?
2. **A file's name has at most 255 bytes.** One of 90 Chinese characters, which Windows allows, gets the whole question refused with a 400 that names the field. An account's name has at most 100 characters. Should NOTES.md list these with its other limits?
