// Moves threads between the database and the rules in threads.stet.
import error
import sql { Row }
import server/db { Tx }
import server/http { MaybeStaff }
import ./access { Login, Messages }
import ./threads { Message }

const max_ids_in_request = 1000

// The messages that a split moves, or that a reply answers. Their ticket may hold more.
pub type MessageIds = List<Int> where it.size <= max_ids_in_request

// For routes that load long threads. With a time limit, `cpu` only limits each stretch between two
// waits, so a request isn't stopped because others are loading long threads too.
pub const thread_limits = http.Options { cpu: 2s, time_limit: 30s }

// For routes that add messages, whose requests hold their words and their files.
pub const writing_limits = http.Options { ..thread_limits, max_body: 16 << 20 }

// Questions can make a thread too large for a request's memory. It still has to be listed and
// split, so those load only the part that they need.
pub type Part = whole | for_heading | for_split(MessageIds)

fn rows_of(part: Part, thread: sql.Rows<Messages>) -> sql.Rows<Messages> {
  match part {
    :whole => thread
    // The messages that decide its subject, its status and its deadline.
    :for_heading => thread.where("""
      id in (
        (select message.id from {thread} order by place_of(message.id, message.excerpt_of) limit 1),
        (select min(message.id) from {thread} where not message.is_solved),
        (select message.id from {thread} where {threads.is_waiting_sql}
          order by message.sent_at limit 1))
      """)
    // The chosen messages, and one that stays, if any does.
    :for_split(chosen) => thread.where("""
      id = any({chosen})
        or id = (select min(message.id) from {thread} where message.id <> all({chosen}))
      """)
  }
}

// Returns those of `messages` that are in this part of a ticket, in the thread's order.
fn load(edit tx: Tx, messages: sql.Rows<Messages>, ticket: Int, part: Part) -> List<Message> {
  claim if succeeds {
    every message in result { message.ticket_id == ticket }
  }

  wanted = rows_of(part, messages.where("ticket_id = {ticket}"))
  thread = tx.all<Message>("""
    select id, ticket_id, kind, author_id, readers, sent_at, subject, answered_by, is_solved
    from {wanted} order by place_of(id, excerpt_of)
    """)

  if not thread.all(message => message.ticket_id == ticket) {
    fail error.other("a statement returned another ticket's message")
  }

  thread
}

// Returns the messages in this part of a ticket that the user may read.
pub fn load_to_show(
  edit tx: Tx,
  user: MaybeStaff<Login>,
  ticket: Int,
  part: Part = :whole,
) -> List<Message> {
  claim if succeeds and access.customer_id(user) is some(customer) {
    every message in result { message.readers.has(customer) }
  }

  thread = load(edit tx, access.visible_messages(user), ticket, part)
  for message in thread { access.check_reader(user, message.readers) }
  thread
}

data Departure is Row { from_ticket: Int, message_id: Int }

// Writes what has changed. This is the only function that changes a stored message.
pub fn save(
  edit tx: Tx,
  messages: sql.Writable<Messages, sql.Everyone>,
  before: [Message],
  after: [Message],
) {
  proved require threads.are_same_messages(before, after)

  // Every message is handed to the database with its own change, and nothing else is.
  claim if succeeds {
    every i, message in before {
      Tx.save<Messages, sql.Everyone, Message>(_, _, message, after[i]) called
    }
  }

  claim before Tx.save<Messages, sql.Everyone, Message>(_, _, was, now) {
    any i in 0..before.size { was == before[i] and now == after[i] }
  }

  var departures = List<Departure>()
  for i, message in before {
    tx.save(messages, message, after[i])
    if after[i].ticket_id != message.ticket_id {
      departures.push(Departure { from_ticket: message.ticket_id, message_id: message.id })
    }
  }

  _ = tx.insert_all(access.departures_of(messages.read_only()), departures)
}

// ## Finding a ticket

// Returns `id` if that ticket has any of `messages`, or else the ticket that now holds the last of
// them to leave it. So an old link leads each caller to their own messages, and tells them nothing
// about anyone else's. It fails with 404 if it never had any, just as if there were no such ticket.
pub fn follow_ticket(edit tx: Tx, messages: sql.Rows<Messages>, id: Int) -> Int {
  if tx.one<Int>("select id from {messages} where ticket_id = {id} limit 1") is not none {
    return id
  }

  error.found(tx.one<Int>("""
    select ticket_id from {messages} where id = (
      select message_id from {access.departures_of(messages)}
      where from_ticket = {id} order by id desc limit 1)
    """))
}

// Staff get 409 for changing a ticket that's been merged away, since the one that took its place
// has messages that they haven't seen.
pub fn check_not_merged(edit tx: Tx, messages: sql.Rows<Messages>, id: Int) {
  if follow_ticket(edit tx, messages, id) != id {
    fail error.conflict("that ticket has been merged into another", code: "merged")
  }
}

// Loads a ticket for staff to change.
pub fn load_to_change(
  edit tx: Tx,
  messages: sql.Writable<Messages, sql.Everyone>,
  id: Int,
  part: Part = :whole,
) -> List<Message> {
  claim if succeeds {
    every message in result { message.ticket_id == id }
  }

  check_not_merged(edit tx, messages.read_only(), id)
  load(edit tx, messages.read_only(), id, part)
}

// ## Terms for a handler's claims

// Whether it has loaded `thread` as this part of a ticket.
pub spec fn was_loaded(ticket: Int, part: Part, thread: [Message]) -> Bool {
  any load_to_change(_, _, id, asked) returned found {
    id == ticket and asked == part and found == thread
  }
}

pub spec fn saved_once() -> Bool { save.calls.size == 1 and save returned _ }
