// Moves threads between the database and the rules in threads.stet.
import error
import sql { Row }
import server/db { Tx }
import server/http { MaybeStaff }
import ./access { Login, Messages }
import ./requests { MessageIds }
import ./threads { Message }

// Questions can make a thread too large for a request's memory. It still has to be listed and
// split, so those load only the messages that they need.
pub type Selection = whole | for_heading | for_split(MessageIds)

fn rows_of(selection: Selection, thread: sql.Rows<Messages>) -> sql.Rows<Messages> {
  match selection {
    :whole => thread
    // The messages that decide its subject, its status and its deadline.
    :for_heading => thread.where("""
      id in (
        (select message.id from {thread} order by place_of(message.id, message.excerpt_of) limit 1),
        (select min(message.id) from {thread} where not message.is_solved),
        (select message.id from {thread} where {threads.is_waiting_sql}
          order by message.sent_at limit 1))
      """)
    // The chosen messages, and one that stays, if any does.
    :for_split(chosen) => thread.where("""
      id = any({chosen})
        or id = (select min(message.id) from {thread} where message.id <> all({chosen}))
      """)
  }
}

// Returns those of `messages` that are in this selection from a ticket, in the thread's order.
fn load(
  edit tx: Tx,
  messages: sql.Rows<Messages>,
  ticket: Int,
  selection: Selection,
) -> List<Message> {
  claim if succeeds {
    every message in result { message.ticket_id == ticket }
  }

  wanted = rows_of(selection, messages.where("ticket_id = {ticket}"))
  thread = tx.all<Message>("""
    select id, ticket_id, kind, author_id, readers, sent_at, subject, answered_by, is_solved
    from {wanted} order by place_of(id, excerpt_of)
    """)

  if not thread.all(message => message.ticket_id == ticket) {
    fail error.other("a statement returned another ticket's message")
  }

  thread
}

// Returns the messages in this selection from a ticket that the user may read.
pub fn load_to_show(
  edit tx: Tx,
  user: MaybeStaff<Login>,
  ticket: Int,
  selection: Selection = :whole,
) -> List<Message> {
  claim if succeeds and access.customer_id(user) is some(customer) {
    every message in result { message.readers.has(customer) }
  }

  thread = load(edit tx, access.visible_messages(user), ticket, selection)
  for message in thread { access.check_reader(user, message.readers) }
  thread
}

data Departure is Row { from_ticket: Int, message_id: Int }

// Writes what has changed. This is the only function that changes a stored message.
pub fn save(
  edit tx: Tx,
  messages: sql.Writable<Messages, sql.Everyone>,
  before: [Message],
  after: [Message],
) {
  proved require threads.are_same_messages(before, after)

  // Every message is handed to the database with its own change, and nothing else is.
  claim if succeeds {
    every i, message in before {
      Tx.save<Messages, sql.Everyone, Message>(_, _, message, after[i]) called
    }
  }

  claim before Tx.save<Messages, sql.Everyone, Message>(_, _, was, now) {
    any i in 0..before.size { was == before[i] and now == after[i] }
  }

  var departures = List<Departure>()
  for i, message in before {
    tx.save(messages, message, after[i])
    if after[i].ticket_id != message.ticket_id {
      departures.push(Departure { from_ticket: message.ticket_id, message_id: message.id })
    }
  }

  _ = tx.insert_all(access.departures_of(messages.read_only()), departures)
}

// ## Finding a ticket

// Returns `id` if that ticket has any of `messages`, or else the ticket that now holds the last of
// them to leave it. So an old link leads each caller to their own messages, and tells them nothing
// about anyone else's. It fails with 404 if it never had any, just as if there were no such ticket.
pub fn follow_ticket(edit tx: Tx, messages: sql.Rows<Messages>, id: Int) -> Int {
  if tx.one<Int>("select id from {messages} where ticket_id = {id} limit 1") is not none {
    return id
  }

  error.found(tx.one<Int>("""
    select ticket_id from {messages} where id = (
      select message_id from {access.departures_of(messages)}
      where from_ticket = {id} order by id desc limit 1)
    """))
}

// Staff get 409 for changing a ticket that's been merged away, since the one that took its place
// has messages that they haven't seen.
pub fn check_not_merged(edit tx: Tx, messages: sql.Rows<Messages>, id: Int) {
  if follow_ticket(edit tx, messages, id) != id {
    fail error.conflict("that ticket has been merged into another", code: "merged")
  }
}

// Loads a ticket for staff to change.
pub fn load_to_change(
  edit tx: Tx,
  messages: sql.Writable<Messages, sql.Everyone>,
  id: Int,
  selection: Selection = :whole,
) -> List<Message> {
  claim if succeeds {
    every message in result { message.ticket_id == id }
  }

  check_not_merged(edit tx, messages.read_only(), id)
  load(edit tx, messages.read_only(), id, selection)
}

// ## Terms for a handler's claims

// Whether it has loaded `thread` as this selection from a ticket.
pub spec fn was_loaded(ticket: Int, selection: Selection, thread: [Message]) -> Bool {
  any load_to_change(_, _, id, asked) returned found {
    id == ticket and asked == selection and found == thread
  }
}

pub spec fn saved_once() -> Bool { save.calls.size == 1 and save returned _ }
