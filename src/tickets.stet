// The routes that show and change whole tickets. Nothing about a ticket is stored, so it's rebuilt
// for each caller from the messages that they may read.
import error
import format { Flat }
import json { Json }
import sql { Row }
import server/db { Page, Tx }
import server/http { Created, MaybeStaff }
import server/owned
import server/verbs { Verbs }
import ./access { Agent, Login, Messages }
import ./attachments { Attachment }
import ./requests { MessageIds }
import ./room
import ./storage
import ./threads { BadSplit, Message, Status }

pub fn add_routes(edit router: http.Router<Login>) {
  router.with(requests.thread_limits, group => {
    group.query("GET /tickets", list_tickets)
    group.query("GET /tickets/:id", show_ticket)
    group.change("POST /tickets/:id/solve", solve)
    group.change("POST /tickets/:id/merge", merge)
    group.change("POST /tickets/:id/split", split)
  })
}

// ## Showing

data Heading { id: Int, subject: Text, status: Status, deadline: Moment? }
Heading is Json { writes_null = true }

spec fn is_heading_of(shown: Heading, thread: [Message]) -> Bool {
  thread.size > 0
    and shown.id == thread[0].ticket_id
    and shown.subject == thread[0].subject
    and shown.status == threads.status(thread)
    and shown.deadline == threads.deadline(thread)
}

fn heading(thread: [Message]) -> Heading {
  require not thread.is_empty()

  Heading {
    id: thread[0].ticket_id,
    subject: thread[0].subject,
    status: threads.status(thread),
    deadline: threads.deadline(thread),
  }
}

// It's as many as a ticket of 1,000 messages can have.
const max_attachments = 10_000

data Ticket is Json {
  heading: Flat<Heading>,
  participants: List<Int>,
  attachments: List<Attachment>,
  has_more_attachments: Bool?,  // It's left out unless it's true.
}

fn show_ticket(user: MaybeStaff<Login>, edit tx: Tx, id: Int) -> Ticket {
  // It's all built from the messages that the caller may read.
  claim if succeeds {
    any storage.load_to_show(_, reader, _, selection) returned thread {
      identical(reader, user)
        and selection == :whole
        and is_heading_of(result.heading.value, thread)
        and if access.customer_id(user) is some(customer) {
          (every file in result.attachments { threads.can_read(customer, file.message_id, thread) })
            and every other: Int {
              result.participants.has(other)
                == threads.participants_shown_to(customer, thread).has(other)
            }
        } else {
          every other: Int {
            result.participants.has(other) == threads.participants(thread).has(other)
          }
        }
    }
  }

  // However many files a ticket has, they can't make the answer too large.
  claim if succeeds { result.attachments.size <= 10_000 }

  // It shows the first of the files that it found, and says so exactly when it leaves some out.
  claim if succeeds {
    last attachments.list returned found
      and result.attachments.size == min(found.size, 10_000)
      and (every i, file in result.attachments { file == found[i] })
      and result.has_more_attachments
        == if result.attachments.size < found.size { some(true) } else { none }
  }

  visible = access.visible_messages(user)
  thread = storage.load_to_show(edit tx, user, storage.follow_ticket(edit tx, visible, id))
  participants = match access.customer_id(user) {
    some(customer) => threads.participants_shown_to(customer, thread)
    none => threads.participants(thread)
  }

  // Finding the deadline copies every waiting question, which may be the whole thread. It's done
  // before any file is loaded, so that the files and that copy are never in memory together.
  shown = heading(thread)

  // One more than fits shows whether any are left out.
  first = attachments.first_in(visible.where("ticket_id = {shown.id}"), max_attachments + 1)
  files = attachments.list(edit tx, first, thread.map(message => message.id))
  Ticket {
    heading: Flat(shown),
    participants: participants.keys().sorted(),
    attachments: files.first_items(max_attachments),
    has_more_attachments: if files.size > max_attachments { true } else { none },
  }
}

data Filter is http.Query { status: Status? = none, participant: Int? = none }
data TicketId is Json, Row { id: Int }

fn list_tickets(
  user: MaybeStaff<Login>,
  edit tx: Tx,
  filter: Filter,
  paging: owned.Wanted<50>,
) -> Page<Heading> {
  claim if succeeds {
    every shown in result.items {
      any storage.load_to_show(_, reader, _, selection) returned thread {
        identical(reader, user) and selection == :for_heading and is_heading_of(shown, thread)
      }
    }
  }

  messages = threads_with(filter.participant, user)
  page = tx.page<TicketId>(tickets_with(filter.status, messages), "id desc", paging.page())
  items =
    page.items.map(ticket => heading(storage.load_to_show(edit tx, user, ticket.id, :for_heading)))
  Page { items, next: page.next }
}

// All that the user may read in the participant's tickets, since a status comes from all of that.
fn threads_with(participant: Int?, user: MaybeStaff<Login>) -> sql.Rows<Messages> {
  visible = access.visible_messages(user)
  theirs = access.messages_showing(user, participant else return visible)
  visible.where("ticket_id = any(array(select distinct message.ticket_id from {theirs}))")
}

// These have to agree with `threads.status`.
fn tickets_with(status: Status?, messages: sql.Rows<Messages>) -> sql.Rows<TicketId> {
  match status {
    none => "select distinct ticket_id as id from {messages}"
    some(:open) => "select distinct ticket_id as id from {messages} where {threads.is_waiting_sql}"
    some(:pending) => """
      select ticket_id as id from {messages} where not is_solved
      group by ticket_id having not bool_or({threads.is_waiting_sql})
      """
    some(:solved) =>
      "select ticket_id as id from {messages} group by ticket_id having bool_and(is_solved)"
  }
}

// ## Changing

fn solve(agent: Agent, edit tx: Tx, id: Int) {
  claim if succeeds { storage.saved_once() }
  claim before storage.save(_, _, thread, after) {
    storage.was_loaded(id, :whole, thread)
      and threads.status(thread) != :open
      and every i, message in thread { after[i] == Message { ..message, is_solved: true } }
  }

  messages = access.all_messages(agent)
  thread = storage.load_to_change(edit tx, messages, id)
  solved = threads.solve(thread)
    else fail error.conflict("a customer is still waiting for a reply", code: "still_waiting")

  storage.save(edit tx, messages, thread, solved)
}

data Merge is Json { into: Int }

// Replies with the ticket that now holds the messages of both.
fn merge(agent: Agent, edit tx: Tx, id: Int, wanted: Merge) -> TicketId {
  claim if succeeds { storage.saved_once() and result.id == wanted.into }

  // It saves all that it found in the two tickets, and changes nothing but where they are.
  claim before storage.save(_, _, both, _) {
    any storage.load_to_change(_, _, from, from_selection) returned source {
      from == id
        and from_selection == :whole
        and any storage.load_to_change(_, _, into, into_selection) returned target {
          into == wanted.into and into_selection == :whole and both == source + target
        }
    }
  }

  claim before storage.save(_, _, both, after) {
    every i, message in both { after[i] == Message { ..message, ticket_id: wanted.into } }
  }

  if wanted.into == id {
    fail error.bad_request("a ticket can't be merged into itself", code: "same_ticket")
  }

  messages = access.all_messages(agent)
  source = storage.load_to_change(edit tx, messages, id)
  both = source + storage.load_to_change(edit tx, messages, wanted.into)
  room.check_size(both.size)
  storage.save(edit tx, messages, both, threads.merge(both, id, wanted.into))
  TicketId { id: wanted.into }
}

data Split is Json { messages: MessageIds }

// Replies with the new ticket.
fn split(agent: Agent, edit tx: Tx, id: Int, wanted: Split) -> Created<TicketId> {
  claim if succeeds {
    storage.saved_once() and last access.new_ticket returned made and made == result.value.id
  }

  // The chosen messages go to a new ticket, and nothing else changes.
  claim before storage.save(_, _, thread, after) {
    storage.was_loaded(id, :for_split(wanted.messages), thread)
      and last access.new_ticket returned made
      and every i, message in thread {
        after[i] == Message {
          ..message,
          ticket_id: if wanted.messages.has(message.id) { made } else { id },
        }
      }
  }

  messages = access.all_messages(agent)
  thread = storage.load_to_change(edit tx, messages, id, :for_split(wanted.messages))
  new_ticket = access.new_ticket(edit tx)
  parted = threads.split(thread, wanted.messages, new_ticket) catch why { fail refusal(why) }
  storage.save(edit tx, messages, thread, parted)
  Created(TicketId { id: new_ticket })
}

fn refusal(why: BadSplit) -> error.Error {
  match why {
    :nothing_chosen => error.bad_request("choose at least one message", code: "nothing_chosen")
    :not_in_ticket => error.conflict("a chosen message isn't in this ticket", code: "not_in_ticket")
    :nothing_left => error.conflict("at least one message has to stay", code: "nothing_left")
  }
}
