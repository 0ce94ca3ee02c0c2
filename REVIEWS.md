# Reviews

## 2027-01-07, at 5778a4e
**No bug was found.** One figure in NOTES.md is too hopeful, which is the first point for the owner below.

### What was tried
All of it ran against the real server and Postgres. The 300,000 tickets, and the three comparisons at the end of point 1, were loaded by SQL.
- **Rules that meet.** 30 random histories of questions, replies, notes, merges, splits, divisions and solves, compared with a new model that was written from the spec and the notes. Each person's tickets, old links, paged threads and filtered lists agreed, and so did the queue. README.md's example runs as shown.
- **Odd input.** NUL, lone surrogates, Unicode spaces and line ends, hostile file names, bad base64, the edges of ids, `participant` and `limit`, another list's `after`, and the last byte of a quota.
- **Strangers and repeats.** The routes with no token, a bad one and the wrong role. One `Idempotency-Key` from two people, and for two requests. Reads and writes that were held open while their token was replaced.
- **At once, and a restart.** 64 callers at a time, and 400 races of a follow-up against a merge. The server was killed during 6,000 writes that were retried by key, and none was lost or doubled.
- **Size.** The largest pages, files and divisions, up to 32 at a time, and an upload that took 40 seconds. With 300,000 tickets, and 60,000 of them one customer's, every list took under a second.

### For the owner to decide
NOTES.md names each of these gaps.
1. **A ticket can become too large to open with 14 customers' files, where NOTES.md says "at worst with some 50".** One customer copies in 13 colleagues. Each then follows up 999 times, with 10 one-byte files whose names are 255 of U+0001. After the 14th, an agent's `GET /tickets/:id` gets 507. It takes intent: 20 customers with names of 255 letters still got 200. The ticket could still be listed, paged and split. Is it enough to correct the figure? The one for questions was about right, with 200 at 90 customers and 507 at 100.
2. **A colleague can fill my ticket.** Ann asks a question and copies in Al, who follows up 999 times and copies her in. Her next follow-up there gets 409, and so does the agent's reply to her, until an agent splits the ticket. She can still open another. Should a reply to a waiting question be let into a full ticket?
3. **Colleagues whose tickets were merged can't find them by each other's id.** Ann and Al each open a ticket with no `cc`. An agent merges the two and sends one reply to both. Ann's `GET /tickets?participant=` with Al's id is empty, while the agent's has the ticket. Read literally, TICKET.md would list it for her too. This is the open question in NOTES.md, and the present answer is the one that keeps strangers hidden.
