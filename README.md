# Ticket Merge and Split

A help desk service on Postgres. Agents merge tickets, split them, and divide a question that's about several problems. Each message keeps the readers that it was sent with. A ticket's subject, participants, attachments, status and deadline aren't stored: they're rebuilt for each caller from the messages there that they may read.

## Running it
Build it with `stet release`, and give it a database on Postgres 14 or later. It makes its own tables, and listens on 127.0.0.1:8080 unless you set HOST or PORT. Several copies can share a database.

    export DATABASE_URL=postgres://app:password@localhost/desk
    export ADMIN_TOKEN=$(openssl rand -hex 16)    # signs in as the first supervisor
    out/main &

On a new database, this merges two customers' tickets, parts them again, and divides a question:

    call() { t=$1 p=$2; shift 2; curl -s "127.0.0.1:8080$p" -H "Authorization: Bearer $t" "$@"; echo; }
    token() { call $ADMIN_TOKEN /accounts/$1/token -X POST | cut -d'"' -f4; }
    call $ADMIN_TOKEN /accounts --json '{"name": "Ann", "role": "customer"}'
    call $ADMIN_TOKEN /accounts --json '{"name": "Bo", "role": "customer"}'
    call $ADMIN_TOKEN /accounts --json '{"name": "Gil", "role": "agent"}'
    ANN=$(token 2) BO=$(token 3) GIL=$(token 4)

    call $ANN /tickets --json '{"body": "No power. No water."}'
    call $BO /tickets --json '{"body": "The lights are out"}'
    call $GIL '/tickets?participant=2'  # only Ann's ticket
    call $GIL /tickets/1/merge --json '{"into": 2}'
    call $GIL /tickets/2                # both customers, with Ann's deadline
    call $BO /tickets/2/messages        # only his own message
    call $GIL /tickets/2/messages       # questions 1 and 2 are waiting
    call $GIL /tickets/2/replies --json '{"body": "Try the fuse box", "to": [3], "answers": [2]}'
    call $GIL /tickets/2/split --json '{"messages": [1]}'
    call $ADMIN_TOKEN /queue            # Ann is still waiting, now in ticket 3

    call $GIL /tickets/3/divide --json '{"question": 1, "parts": [{"quote": "No water."}]}'
    call $ANN /tickets/4/messages       # an excerpt of her question
    call $ADMIN_TOKEN /queue            # she waits in tickets 3 and 4, both since she wrote

## Routes
A role is `customer`, `agent` or `supervisor`, and the last two are staff. A message's `kind` is `question` (anything that a customer writes), `reply` or `note`. A `?` marks an optional field.

| Route | Who | What it does |
|-|-|-|
| `POST /accounts` `{name, role, company?}` | Supervisor | Adds an account |
| `POST /accounts/:id/token` | Supervisor | Gives it a token, and ends its last one |
| `GET /accounts` | Staff | Lists accounts |
| `POST /tickets` `{body, cc?}` | Customer | Opens a ticket. `cc` has the ids of colleagues who may read this message |
| `POST /tickets/:id/messages` `{body, cc?}` | Customer | Follows up |
| `POST /tickets/:id/replies` `{body, to, answers}` | Staff | Replies to the participants in `to`. It answers just those of their questions whose ids are in `answers` |
| `POST /tickets/:id/notes` `{body}` | Staff | Adds an internal note |
| `POST /tickets/:id/merge` `{into}` | Staff | Moves all of its messages to another ticket |
| `POST /tickets/:id/split` `{messages}` | Staff | Moves some of them to a new ticket |
| `POST /tickets/:id/divide` `{question, parts}` | Staff | Quotes a question into new tickets, one for each of 1 to 10 parts. A part is `{quote, attachments?}`, with ids of that question's files, and becomes a new question: an *excerpt*. The answer has `excerpts`, a list of `{id, ticket_id}` |
| `POST /tickets/:id/solve` | Staff | Marks it solved, unless someone is waiting |
| `GET /tickets?status=&participant=` | Signed in | Lists tickets, newest first: all, or those that are `open`, `pending` or `solved`. With a customer's id as `participant`, it keeps those that hold a question or an excerpt that they wrote or were copied in on, or a reply to them. A customer only finds another by a question or an excerpt that they share |
| `GET /tickets/:id` | Signed in | Shows its subject, status, deadline, participants and first 10,000 attachments. It has `has_more_attachments` if the caller's thread has more |
| `GET /tickets/:id/messages` | Signed in | Shows its thread, oldest first, with each excerpt just after its original's place. An original has `excerpts`, and an excerpt has `excerpt_of`. For staff, an excerpt also has `divided_by`, and each message has `is_waiting`, which is true for an unanswered question |
| `GET /attachments/:id` | Signed in | Downloads a file |
| `GET /queue` | Supervisor | Lists each waiting customer in each ticket, longest wait first |
| `GET /healthz` | Anyone | Says that the server is up |

Any message may have `attachments`, a list of `{name, content}` with the content in base64. A list takes `limit`, and `after` for the last page's `next`. A write that's sent again with the same `Idempotency-Key` header isn't done twice, apart from asking for a token. A key lasts 24 hours, and a later repeat is a new write. NOTES.md has the finer rules and the limits.

## What's proved, checked and tested
**Proved,** of the functions in src/threads.stet, for any list of messages:
- A merge or a split keeps every message, and changes only the ticket of those that it should move. Every customer is a reader of exactly the messages that they were before.
- A deadline is 24 hours after the oldest unanswered question, and there's none without one. A merged ticket is due no later than either of the two was, and a split leaves no question with more time.
- A reply ends the wait for exactly those of its chosen questions whose authors can read it.
- A ticket is open exactly when it has an unanswered question, and can be solved exactly when it hasn't.
- A ticket's participants are its messages' readers. A customer is told of exactly those others who share a question with them.

**Proved,** of the routes, whatever rows the database returns:
- A merge puts all the messages that it loaded from the two tickets into one. A split moves those that were chosen to a new ticket. A solve marks all that it loaded as solved, and only if none is waiting. None of the three changes anything else in a message. That the route refuses a split which names another ticket's message, or leaves none behind, is only tested.
- A question is sent to its author and its `cc`, a reply to its `to`, and a note to no customer, whoever else is in the ticket. A reply answers exactly those of its recipients' waiting questions in that ticket that are in `answers`. A waiting question that it doesn't name keeps the ticket open, and due within 24 hours of that question.
- The route only checks a ticket's size for a reply that ends no wait, and sends no such reply if it loaded 1,000 messages or more. That the database then lets in one that does end a wait is only tested.
- A division only quotes a question, and never an excerpt. Each quote is a stretch of the question and not all of it, each file is the question's own, no quote is repeated, and it ends up with at most 10 excerpts. The check on the parts refuses nothing else.
- A division only opens tickets and adds excerpts to them, and its answer lists the excerpts in the order of the parts. That each gets a ticket to itself, and that the original and the quota are left alone, is only tested.
- A customer's thread never has `divided_by`. A message's `excerpts` only lists excerpts of that message which they can read.
- A thread marks exactly its unanswered questions as waiting for staff, and has no such mark for a customer. That the queue counts the same ones is only tested.
- No route, even one that's added later, saves a change to who can read a message. None saves a question as answered, unless the same transaction sent a reply that its author can read. Both are proved of `storage.save`, the function that changes stored messages. The six other functions that may write are listed in src/main.stet, and their SQL is only tested.
- No route, even one that's added later, writes anything until the same transaction has checked a caller's token again. That this check refuses a replaced token is only tested.
- A ticket's subject, status and deadline, alone or in a list, and its participants, come from the messages that were loaded for that caller. A list loads just the few that decide those, and choosing them is only tested.
- A ticket shows at most 10,000 files, and has `has_more_attachments` exactly when it leaves out one that it loaded. That it loads the caller's files of lowest id, and no more than it needs, is only tested.

The proofs stop at the SQL. They know which values a statement was given, and not which rows it finds or changes. They trust sign-in to say who is calling, and don't say that a valid request succeeds.

**Checked on every call,** with a 500 if it's false:
- A customer is a reader of each message and file that they're shown, and of the messages behind each subject, status and deadline. It's proved that showing a ticket, a list, a thread or a download can't skip this check. Until a new route for customers is listed in src/main.stet, it can read no message but the caller's own questions.
- Each message that's loaded to change a ticket, or to work out its status and deadline, is in that ticket. Dividing has no such check.

Neither check covers which tickets a list picks. So it's only tested that a customer can't use `participant` to find a stranger who was merged into their ticket.

**Checked by the database,** whichever program writes: a message has one ticket and is never deleted, and its readers, author, words and time never change. A file is never changed or deleted. A question is added unanswered. It can only be marked as answered once, by a reply that was added after it and that its author can read, and can't be solved before that. An excerpt is a question with its original's author, readers and time, a stretch of its body, and only copies of its files, however the writes are ordered or grouped. An upgrade doesn't check or change the files that are already stored. Whose excerpt it is, and who made it, never change. The database also keeps the limits on a ticket's size.

**Only tested:** that the SQL finds all of the messages that it should, pairs a file with its own message, and stores what it's given. The same goes for roles, refusing blank text or a reply without `answers`, who counts as a colleague, the queue and its order, a thread's order, the words of a subject, which tickets a list has with or without `participant`, which ticket a link leads to, quotas, retries and races. It's also only tested that a count, an order or a refusal gives no hidden message away, apart from the gaps in ids and the answered questions that NOTES.md describes. Nothing checks how long a request takes.
- Generated histories are compared with a plain model after every step: each person's lists by status and by participant, their tickets, threads and old links, and the queue.
- A customer is sent the same bytes whether or not their ticket has had a hidden merge, split, division, note, question, reply or solve, or been filled by a stranger. Every route is also searched for leaks between customers.
- Scripts run the built server with its largest requests, with many calls at once on a ticket that 101 customers have filled, with a ticket that's too large to load, with one of 140,000 files, as two racing copies, and beside two racing imports.
