# Ticket Merge and Split

A help desk service on Postgres. Agents merge tickets and split them, and each message keeps the readers that it was sent with. A ticket's subject, participants, attachments, status and deadline aren't stored: they're rebuilt for each caller from the messages there that they may read.

## Running it
Build it with `stet release`, and give it a database on Postgres 14 or later. It makes its own tables, and listens on 127.0.0.1:8080 unless you set HOST or PORT. Several copies can share a database.

    export DATABASE_URL=postgres://app:password@localhost/desk
    export ADMIN_TOKEN=$(openssl rand -hex 16)    # signs in as the first supervisor
    out/main &

On a new database, this merges two customers' tickets and parts them again:

    call() { t=$1 p=$2; shift 2; curl -s "127.0.0.1:8080$p" -H "Authorization: Bearer $t" "$@"; echo; }
    token() { call $ADMIN_TOKEN /accounts/$1/token -X POST | cut -d'"' -f4; }
    call $ADMIN_TOKEN /accounts --json '{"name": "Ann", "role": "customer"}'
    call $ADMIN_TOKEN /accounts --json '{"name": "Bo", "role": "customer"}'
    call $ADMIN_TOKEN /accounts --json '{"name": "Gil", "role": "agent"}'
    ANN=$(token 2) BO=$(token 3) GIL=$(token 4)

    call $ANN /tickets --json '{"body": "No power"}'
    call $BO /tickets --json '{"body": "The lights are out"}'
    call $GIL /tickets/1/merge --json '{"into": 2}'
    call $GIL /tickets/2                # both customers, with Ann's deadline
    call $BO /tickets/2/messages        # only his own message
    call $GIL /tickets/2/replies --json '{"body": "Try the fuse box", "to": [3]}'
    call $GIL /tickets/2/split --json '{"messages": [1]}'
    call $ADMIN_TOKEN /queue            # Ann is still waiting, now in ticket 3

## Routes
A role is `customer`, `agent` or `supervisor`, and the last two are staff. A message's `kind` is `question` (anything that a customer writes), `reply` or `note`. A `?` marks an optional field.

| Route | Who | What it does |
|-|-|-|
| `POST /accounts` `{name, role, company?}` | Supervisor | Adds an account |
| `POST /accounts/:id/token` | Supervisor | Gives it a token, and ends its last one |
| `GET /accounts` | Staff | Lists accounts |
| `POST /tickets` `{body, cc?}` | Customer | Opens a ticket. `cc` has the ids of colleagues who may read this message |
| `POST /tickets/:id/messages` `{body, cc?}` | Customer | Follows up |
| `POST /tickets/:id/replies` `{body, to, answers?}` | Staff | Replies to the participants in `to`. It answers the questions in `answers`, or else all of theirs in the ticket |
| `POST /tickets/:id/notes` `{body}` | Staff | Adds an internal note |
| `POST /tickets/:id/merge` `{into}` | Staff | Moves all of its messages to another ticket |
| `POST /tickets/:id/split` `{messages}` | Staff | Moves some of them to a new ticket |
| `POST /tickets/:id/solve` | Staff | Marks it solved, unless someone is waiting |
| `GET /tickets?status=` | Signed in | Lists tickets, newest first: all, or those that are `open`, `pending` or `solved` |
| `GET /tickets/:id` | Signed in | Shows its subject, status, deadline, participants and attachments |
| `GET /tickets/:id/messages` | Signed in | Shows its thread, oldest first |
| `GET /attachments/:id` | Signed in | Downloads a file |
| `GET /queue` | Supervisor | Lists each waiting customer in each ticket, longest wait first |
| `GET /healthz` | Anyone | Says that the server is up |

Any message may have `attachments`, a list of `{name, content}` with the content in base64. A list takes `limit`, and `after` for the last page's `next`. A write that's sent again with the same `Idempotency-Key` header isn't done twice, apart from asking for a token. NOTES.md has the finer rules and the limits.

## What's proved, checked and tested
**Proved,** of the functions in src/threads.stet, for any list of messages:
- A merge or a split keeps every message, and changes only the ticket of those that it should move. Every customer is a reader of exactly the messages that they were before.
- A deadline is 24 hours after the oldest unanswered question, and there's none without one. A merged ticket is due no later than either of the two was, and a split leaves no question with more time.
- A reply ends the wait for exactly those of its chosen questions whose authors can read it. Without `answers`, it chooses every question that its readers wrote, and no other.
- A ticket is open exactly when it has an unanswered question, and can be solved exactly when it hasn't.
- A ticket's participants are its messages' readers. A customer is told of exactly those others who share a question with them.

**Checked on every read,** with a 500 if it's false: each message and file that the SQL finds for a customer has them as a reader. It's proved that a ticket, a list, a thread and a download are built only from rows that passed that check. The compiler refuses another route that takes a customer's messages until it's listed in src/main.stet.

**Checked by the database** at every commit: a message has one ticket and is never deleted, and its readers, author, words and time never change. A file is never changed or deleted. A question is added unanswered. It can only be marked as answered once, by a reply that was added after it and that its author can read, and can't be solved before that.

**Only tested:** the SQL that loads and saves those messages, including the condition that shows a customer only the messages and files that they're a reader of. The same goes for roles, the queue and its order, lists, old links, limits, retries and races. The tests compare generated histories with a plain model, search every route for leaks between customers, and run the built server with its largest requests and as two racing copies.
