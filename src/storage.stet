// Moves threads between the database and the rules in threads.stet.
import error
import sql
import server/db { Tx }
import ./access { Messages }
import ./threads { Message }

// Returns those of `messages` that are in these tickets, oldest first.
pub fn load(edit tx: Tx, messages: sql.Rows<Messages>, tickets: [Int]) -> List<Message> {
  tx.all<Message>("""
    select id, ticket_id, kind, author_id, readers, sent_at, subject, answered_by, is_solved
    from {messages} where ticket_id = any({tickets}) order by id
    """)
}

// Writes what has changed. This is the only function that changes a stored message.
pub fn save(
  edit tx: Tx,
  messages: sql.Writable<Messages, sql.Everyone>,
  before: [Message],
  after: [Message],
) {
  proved require threads.are_same_messages(before, after)

  for i, message in before { tx.save(messages, message, after[i]) }
}

// Fails with 404 if the ticket has none of `messages`, just as if there were no such ticket.
pub fn find_ticket(edit tx: Tx, messages: sql.Rows<Messages>, id: Int) -> Int {
  error.found(tx.one<Int>("select ticket_id from {messages} where ticket_id = {id} limit 1"))
}
