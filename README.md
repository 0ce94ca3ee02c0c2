# Ticket Merge and Split

This is a help desk service with an HTTP API, which keeps its data in Postgres. Customers often write twice about one problem, or once about three. So agents can merge tickets, split messages off into a new ticket, and divide one question into several. None of that lets a customer read a message that wasn't for them, or buys the desk more time to answer.

A ticket holds messages of three kinds. A *question* is anything that a customer writes, a *reply* goes from staff to the customers that it names, and a *note* is only for staff. Each message keeps the readers that it was sent with. A ticket's subject, participants, attachments, status and deadline are worked out for each caller, from the messages there that they may read.

## Running it
You need an empty database on Postgres 14 or later, in which the server makes its own tables. It listens on 127.0.0.1:8080 unless you set HOST or PORT, and several copies can share a database.

    stet release
    export DATABASE_URL=postgres://app:password@localhost/desk
    export ADMIN_TOKEN=$(openssl rand -hex 16)
    out/main &
    curl -s --retry 10 --retry-connrefused 127.0.0.1:8080/healthz; echo

ADMIN_TOKEN signs in as the first supervisor, who is account 1. In the same shell, add two customers and an agent. The comments show the answers, with `…` for what's left out.

    call() { t=$1 p=$2; shift 2; curl -s "127.0.0.1:8080$p" -H "Authorization: Bearer $t" "$@"; echo; }
    token() { call $ADMIN_TOKEN /accounts/$1/token -X POST | cut -d'"' -f4; }
    call $ADMIN_TOKEN /accounts --json '{"name": "Ann", "role": "customer"}'
    # {"id":2}
    call $ADMIN_TOKEN /accounts --json '{"name": "Bo", "role": "customer"}'
    # {"id":3}
    call $ADMIN_TOKEN /accounts --json '{"name": "Gil", "role": "agent"}'
    # {"id":4}
    ANN=$(token 2) BO=$(token 3) GIL=$(token 4)

Ann and Bo each open a ticket, and Gil merges the two. He then sees both customers in one ticket, while Bo sees no sign of Ann.

    call $ANN /tickets --json '{"body": "No power. No water."}'
    # {"id":1,"ticket_id":1}
    call $BO /tickets --json '{"body": "The lights are out"}'
    # {"id":2,"ticket_id":2}
    call $GIL /tickets/1/merge --json '{"into": 2}'
    # {"id":2}
    call $GIL /tickets/2
    # {"id":2,"subject":"No power. No water.","status":"open",…,"participants":[2,3],…}
    call $BO /tickets/2
    # {"id":2,"subject":"The lights are out","status":"open",…,"participants":[3],…}

Gil answers Bo's question, splits Ann's off again, and gives her second problem a ticket of its own. The supervisor's queue has her waiting in both tickets, and each `waiting_since` is the time at which she first wrote.

    call $GIL /tickets/2/replies --json '{"body": "Try the fuse box", "to": [3], "answers": [2]}'
    # {"id":3,"ticket_id":2}
    call $GIL /tickets/2/split --json '{"messages": [1]}'
    # {"id":3}
    call $GIL /tickets/3/divide --json '{"question": 1, "parts": [{"quote": "No water."}]}'
    # {"excerpts":[{"id":4,"ticket_id":4}]}
    call $ADMIN_TOKEN /queue
    # {"items":[{"customer_id":2,"customer_name":"Ann","ticket_id":3,"waiting_since":…},
    #           {"customer_id":2,"customer_name":"Ann","ticket_id":4,"waiting_since":…}]}

## Routes
An account's role is `customer`, `agent` or `supervisor`, and the last two are staff. A `?` marks an optional field. NOTES.md has the finer rules and the limits.

| Route | Body | Who | What it does |
|-|-|-|-|
| `POST /accounts` | `{name, role, company?}` | Supervisor | Adds an account |
| `POST /accounts/:id/token` | | Supervisor | Replaces its token |
| `GET /accounts` | | Staff | Lists accounts |
| `POST /tickets` | `{body, cc?}` | Customer | Opens a ticket |
| `POST /tickets/:id/messages` | `{body, cc?}` | Customer | Follows up |
| `POST /tickets/:id/replies` | `{body, to, answers}` | Staff | Replies |
| `POST /tickets/:id/notes` | `{body}` | Staff | Adds a note |
| `POST /tickets/:id/merge` | `{into}` | Staff | Moves all of its messages to another ticket |
| `POST /tickets/:id/split` | `{messages}` | Staff | Moves some of them to a new ticket |
| `POST /tickets/:id/divide` | `{question, parts}` | Staff | Quotes a question into new tickets |
| `POST /tickets/:id/solve` | | Staff | Marks it solved, unless someone is waiting |
| `GET /tickets?status=&participant=` | | Signed in | Lists tickets, newest first |
| `GET /tickets/:id` | | Signed in | Shows a ticket |
| `GET /tickets/:id/messages` | | Signed in | Shows its messages, which are its *thread* |
| `GET /attachments/:id` | | Signed in | Downloads a file |
| `GET /queue` | | Supervisor | Lists each waiting customer in each ticket |
| `GET /healthz` | | Anyone | Says that the server is up |

A question's `cc` has the ids of colleagues who may read it too. A reply goes to the ticket's participants whose ids are in `to`, and answers just those of their questions whose ids are in `answers`. Staff find those ids in the thread, where an unanswered question has `"is_waiting": true`. Any message may have `attachments`, a list of `{name, content}` with the content in base64.

Each of a division's `parts` is `{quote, attachments?}`, with ids of that question's files. It becomes a new question in a ticket of its own, called an *excerpt*, and the original stays as it was. In a thread, the original has `excerpts`, and an excerpt has `excerpt_of`. Staff also see who made it, in `divided_by`.

A list takes `limit`, and `after` for the last page's `next`. A write that's sent again with the same `Idempotency-Key` header isn't done twice, apart from asking for a token. A key lasts 24 hours, and a later repeat is a new write.

## What's proved, and what's only tested
`stet prove` checks the proofs, and `stet test --scripts` runs the tests.

### Proved
These hold of the messages that a route loads, whichever those are. The proofs stop at the SQL: they know what a statement was given, but not which rows it finds or changes. They trust sign-in to say who is calling, and don't say that a valid request succeeds.

- A question is sent to its author and its `cc`, a reply to its `to`, and a note to no customer. No route saves a change to who can read a message.
- A merge puts both tickets' messages into one, and a split moves the chosen ones to a new ticket. Neither loses a message, changes anything else in it, or gives a question more time.
- A reply answers exactly those of its recipients' waiting questions in that ticket that it names. No route saves a question as answered without sending a reply that its author can read.
- A ticket is open exactly when a question is waiting, and is then due 24 hours after the oldest of those. A solve marks its messages as solved only if none is waiting, and changes nothing else.
- The route for replies lets one into a full ticket only if it ends a wait, and never checks the size for one that does.
- A division only opens tickets and adds excerpts. It quotes a stretch of a question but never all of it, and never quotes an excerpt. It takes only that question's files, repeats no quote, and keeps to the limit on excerpts.
- A ticket's subject, status, deadline and participants come from the messages that were loaded for the caller. The other participants that a customer is shown are exactly those who share a question with them. The list of files keeps to its limit, and says when it leaves out one that was loaded.
- A thread marks exactly the waiting questions for staff. A customer's has no such mark, no `divided_by`, and only `excerpts` that they can read.
- No route writes until its transaction has checked the caller's token again.

### Checked as it runs
The server checks that a customer is a reader of each message and file that it shows them, and of the messages behind each subject, status and deadline. It's proved that showing a ticket, a list, a thread or a download can't skip this. The server also checks that the messages it loads for a ticket's status, or for any change but a division, are in that ticket. A check that fails gives a 500.

The database keeps its own rules, whichever program writes to it, and the top of src/database.stet lists them. A message is in one ticket, and is never deleted, reworded or given other readers. A question is answered once, by a later reply that its author can read. An excerpt has its original's author, readers and time, and only its words and files. A ticket keeps to its limit on messages.

There's one accepted gap: another program can add a file to a stored question, and then copy it to an excerpt. An upgrade also doesn't check the files that are already stored.

### Only tested
- Only tests show that the SQL finds every message and file that it should, chooses the right few for a list, and stores what it's given. What's proved of saving is about `storage.save`, and the six other functions that write are listed in src/main.stet.
- The queue, which tickets a list has, a thread's order, the words of a subject, and where an old link leads are only tested.
- Roles, replaced tokens, who counts as a colleague, quotas, retries and races are only tested. So is the refusal of bad input, such as blank text or a split of another ticket's message.
- It's only tested that each excerpt gets a ticket to itself and leaves its original alone, and that the database lets a reply that ends a wait into a full ticket.
- It's only tested that `participant`, a count, an order or a refusal gives no hidden message away. NOTES.md describes two things that do show: gaps in ids, and that a question has been answered.

The tests compare generated histories with a plain model, and check that a customer is sent the same bytes whether or not something hidden has happened. Scripts try the built server with the largest requests and tickets, and with racing callers and imports. Nothing checks how long a request takes.
