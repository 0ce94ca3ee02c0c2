# Notes

## Rules that must always hold
1. A merge or a split never lets me read a message that I couldn't read before, or takes away one that I could.
2. As a customer, I learn nothing from internal notes or from messages that weren't for me: not their words, their files or who wrote them. Files that I can't read never change what I'm shown of a ticket.
3. Every message is in exactly one ticket. None is lost, doubled or reworded. An excerpt is a message of its own, and doesn't double its original.
4. My question waits from when I sent it until a reply that I can read names it, and each excerpt of it waits from that same time for a reply of its own. A ticket's deadline comes from its oldest wait. No merge, split, division, note or reply to someone else ends a wait, buys time or costs me my place in the queue. The limit on a ticket's messages never refuses a reply that would end my wait.
5. The supervisor's queue has everyone who is waiting, with the longest wait first. Staff see a question as waiting exactly when the queue counts it.
6. Once my token has been replaced, I can't start another change, even by finishing a request that I'd already begun to send.
7. A blank company never makes anyone my colleague.
8. An excerpt has only words and files of my question, exactly as I sent them, and is read by exactly those who can read that question. That holds whichever program writes it, apart from the accepted gap in README.md.
9. As an agent, I find every ticket that a customer is in, once, and no other, whatever has been merged, split or divided. That filter only leaves tickets out of my list, and never changes their order or how one is shown.

## Other rules

### Who reads what
- A customer may only `cc` colleagues, who are the customers whose `company` is exactly the same text. Those who have none have no colleagues. Being in a company gives no other access.
- A `cc` covers one message. It doesn't open earlier ones, and isn't carried over to later ones.
- A customer sees who else a question was copied to, but not who else a reply went to. They see other people's ids, and never their names.
- Someone who was copied in sees from the status and deadline that a question has been answered, even if the reply wasn't to them. They don't learn who wrote it or what it says.
- Tickets, messages and files are numbered across the whole desk, so gaps in ids may show a customer how busy it is. They don't say whose those are, or which ticket they're in.
- Messages, files and accounts can't be edited or deleted. To shut someone out, replace their token. A read that they began a second or two earlier may still be answered.
- The admin's only token is ADMIN_TOKEN, so asking for another gets 409 `admin_token`. To replace it, change that setting and restart every copy.

### Waiting and status
- The desk has 24 hours of clock time to answer each question, with no business hours or priorities.
- A reply whose `answers` is missing or null gets 400 naming that field. `[]` answers no question, and stops no clock. Naming a question that's already answered is allowed.
- A ticket that isn't `open` is `solved` once all of its messages have been marked so, and otherwise `pending`, and has a null deadline. A later question or reply takes it out of `solved`, and a note doesn't.
- A note counts towards the status that staff see, if it was written while its ticket wasn't solved. So if a question reopens a ticket, and an agent adds a note and splits the question off, staff see `pending` until they solve it again, while the customer sees `solved`.
- In the queue, waits that began at the same instant go by ticket and then by customer.

### Showing and listing
- A thread is oldest first, except that an excerpt stands directly after the place that its original has, or would have there. Excerpts of one original go by id. Pages and subjects follow that order, and messages that move together leave in it.
- A ticket's subject is the first 80 characters of the first line that has text, in the first message that the caller can read.
- A ticket's `attachments` go by id, and stop at the first 10,000 that the caller may read there. If that leaves any of theirs out, the answer has `"has_more_attachments": true`, and otherwise no such field. The thread shows every file, and each can be downloaded.
- A list's `status` keeps the tickets that have it for that caller. Its `participant` keeps exactly those whose `participants`, as that caller is shown them, have that id. Staff find a customer by a question or an excerpt that they wrote or were copied in on, or by a reply to them. A customer finds another only by a question or an excerpt that they share, even if they're colleagues, and not by a merge or a reply to both.
- A `participant` who is in no ticket gives an empty list, even if the id is a member of staff's or nobody's. An empty value is the same as none, and one that isn't a 64-bit integer gets 400 naming the field.

### Merging and splitting
- A split has to move at least one message and leave at least one. A ticket of notes alone has no participants, so nobody can be replied to there.
- A question stays answered when it's split from its reply.
- If a ticket no longer has any message that the caller can read, reading it or following up on it reaches the ticket that now holds the last of those to leave. If it never had one, that's a 404.
- Staff get 409 `merged` for any change to a ticket that's been merged away.

### Dividing
- An excerpt starts out waiting even if the original was answered or solved, so it may be overdue at once.
- A quote is one unbroken stretch of the original's body, character for character, and not all of it apart from blank text at either end. Otherwise it gets 400 `not_a_quote`. Quotes may overlap.
- An excerpt has its own copy of each chosen file, once and in the original's order. Parts may share a file, and one that isn't the original's gets 400 `not_its_file`.
- Dividing a message that isn't in the ticket gets 409 `not_in_ticket`, and a reply, a note or an excerpt 409 `not_divisible`.
- A request has 1 to 10 parts, and the answer lists their excerpts in the same order. Wherever they are now, an original has at most 10 excerpts (409 `too_many_excerpts`), and no two with exactly the same text (409 `already_divided`).

### Limits
- A blank `body`, `quote`, `name` or `company` gets 400 naming the field. Blank means empty or only spaces, including Unicode's. An older account may have a blank name or company, which is listed and doesn't stop it from working.
- A body has up to 64 KiB. A message has up to 100 ids in `cc` or `to`, and 10 files, in a request of up to 16 MiB. A split or a reply names up to 1,000 messages.
- A file's name has 1 to 255 characters, and an account's `name` and `company` up to 100. Any other length gets 400 naming the field. A character is a Unicode code point, however many bytes it takes.
- A customer can store 1 GiB, counting an extra KiB for each message and file, and then gets 413. Excerpts and their files don't count.
- A note, a merge or a reply that ends no wait gets 409 if it would leave a ticket with over 1,000 messages, until the ticket is split. A customer's question only gets that 409 if they can already read 1,000 there, since refusing it because of hidden messages would break rule 2.
- So questions can make a ticket **too large to load,** though its files never do. As measured, that takes some 96,000 of the largest questions, which have 101 readers and a subject of 80 four-byte characters. That's 96 customers who each follow up 999 times, and with 95 the ticket still opens. Short messages with one reader take over 800,000. `GET /tickets/:id` then gets 507, and a reply, note, merge or solve may get 500. It can still be listed, read a page at a time, split and divided.
