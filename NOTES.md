# Notes

## Open questions about the spec
- **How long does the desk have to reply?** The spec gives no figure. It's 24 hours of clock time for every message, with no business hours or priorities.
- **Is a message still answered once a split parts it from its reply?** Here it is. If it went back to waiting, merging the two tickets again would cancel a deadline, and merging must never buy time.
- **Who reads what's written after a merge?** Only those whom its author names. Taking the readers from the ticket would show one customer's next message to a stranger whose ticket was merged in.
- **May a customer share a message?** They may copy in customers of their own company, which a supervisor sets on the account. Being in a company gives no other access.
- **Can one message about three problems be split?** No, since a message belongs to exactly one ticket. An agent can write a reply for each problem, and split those off.

## Rules that must always hold
1. A merge or a split never lets me read a message that I couldn't read before, or takes away one that I could.
2. As a customer, I learn nothing from internal notes or from messages that weren't for me: not their words, their files or who wrote them.
3. Every message is in exactly one ticket. None is lost, doubled or reworded.
4. A ticket's deadline comes from its oldest unanswered customer message, so merging or splitting never buys the desk more time.
5. I'm waiting until an agent sends a reply that I can read. A note, a reply to someone else, a merge or a split doesn't count.
6. The supervisor's queue has everyone who is waiting, with the longest wait first.
