// Moves threads between the database and the rules in threads.stet.
import error
import sql
import server/db { Tx }
import ./access { Messages }
import ./threads { Message }

// Returns those of `messages` that are in these tickets, oldest first.
pub fn load(edit tx: Tx, messages: sql.Rows<Messages>, tickets: [Int]) -> List<Message> {
  tx.all<Message>("""
    select id, ticket_id, kind, author_id, readers, sent_at, subject
    from {messages} where ticket_id = any({tickets}) order by id
    """)
}

// Fails with 404 if the ticket has none of `messages`, just as if there were no such ticket.
pub fn find_ticket(edit tx: Tx, messages: sql.Rows<Messages>, id: Int) -> Int {
  error.found(tx.one<Int>("select ticket_id from {messages} where ticket_id = {id} limit 1"))
}
