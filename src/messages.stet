// The routes that write and read messages. A message's readers come from the request that writes
// it, and never from its ticket, so no merge can widen them.
import error
import format { Flat }
import json { Json }
import sql { Row }
import server/db { Page, Tx }
import server/http { Created, MaybeStaff }
import server/owned
import server/row
import server/verbs { Verbs }
import ./access { Agent, Customer, Login, Messages }
import ./attachments { Attachment, Files }
import ./excerpts { Excerpt }
import ./room
import ./storage { MessageIds }
import ./threads { Kind, Message }
import ./words

pub fn add_routes(edit router: http.Router<Login>) {
  // The largest page is 40 MB of JSON, which can take longer to write than the usual limit allows.
  router.with(
    storage.thread_limits,
    group => group.query("GET /tickets/:id/messages", list_messages),
  )
  router.with(storage.writing_limits, group => {
    group.change("POST /tickets", open_ticket)
    group.change("POST /tickets/:id/messages", follow_up)
    group.change("POST /tickets/:id/replies", reply)
    group.change("POST /tickets/:id/notes", add_note)
  })
}

// ## Writing

type Body = Text where it.size <= 65_536 and not words.is_blank(it)
type CustomerIds = List<Int> where it.size <= 100

data Draft {
  ticket_id: Int,
  kind: Kind,
  author_id: Int,
  readers: List<Int>,
  body: Text,
  is_solved: Bool = false,
}

data Sent is Json, Row { id: Int, ticket_id: Int }

fn send(
  edit tx: Tx,
  messages: sql.Writable<Messages, sql.Everyone>,
  draft: Draft,
  files: Files,
) -> Sent {
  sent = row.required(tx.execute_one<Sent>("""
    insert into {messages} (ticket_id, kind, author_id, readers, body, is_solved)
    values ({draft.ticket_id}, {draft.kind}, {draft.author_id}, {draft.readers}::int8[],
      {draft.body}, {draft.is_solved})
    returning id, ticket_id
    """))

  attachments.attach(edit tx, messages, sent.id, files)
  sent
}

spec fn sent_once() -> Bool { send.calls.size == 1 and send returned _ }

fn sorted_once_each(ids: [Int]) -> List<Int> {
  claim every id: Int { result.has(id) == ids.has(id) }

  Set.of(ids).keys().sorted()
}

data NewQuestion is Json { body: Body, cc: CustomerIds = [], attachments: Files = [] }

// It's read by its author and the colleagues that they named, whoever else is in the ticket.
spec fn is_question_from(customer: Customer, cc: [Int], draft: Draft) -> Bool {
  draft.kind == :question
    and draft.author_id == customer.id
    and any access.are_colleagues(_, asker, ids) returned true {
      asker.id == customer.id and ids == cc
    }
    and every reader: Int {
      draft.readers.has(reader) == (reader == customer.id or cc.has(reader))
    }
}

fn open_ticket(customer: Customer, edit tx: Tx, new: NewQuestion) -> Created<Sent> {
  claim if succeeds { sent_once() }
  claim before send(_, _, draft, _) { is_question_from(customer, new.cc, draft) }

  ask(edit tx, customer, access.new_ticket(edit tx), new)
}

// If the ticket is full for this customer, the database refuses the question (room.stet).
fn follow_up(customer: Customer, edit tx: Tx, id: Int, new: NewQuestion) -> Created<Sent> {
  claim if succeeds { sent_once() }
  claim before send(_, _, draft, _) { is_question_from(customer, new.cc, draft) }

  ask(edit tx, customer, storage.follow_ticket(edit tx, access.messages_of(customer), id), new)
}

fn ask(edit tx: Tx, customer: Customer, ticket_id: Int, new: NewQuestion) -> Created<Sent> {
  claim before send(_, _, draft, _) { draft.ticket_id == ticket_id }

  if not access.are_colleagues(edit tx, customer, new.cc) {
    fail error.bad_request("cc can only name customers of your company", code: "not_a_colleague")
  }

  use_quota(edit tx, customer, new)
  readers = sorted_once_each(new.cc + [customer.id])
  draft = Draft { ticket_id, kind: :question, author_id: customer.id, readers, body: new.body }
  Created(send(edit tx, access.own_questions(customer), draft, new.attachments))
}

const customer_quota_bytes = 1 << 30

// Each message and file counts for this much more, so that tiny ones aren't free.
const row_bytes = 1024

fn use_quota(edit tx: Tx, customer: Customer, new: NewQuestion) {
  bytes = row_bytes + new.body.size + new.attachments.sum(file => row_bytes + file.content.size)
  stored = row.required(tx.execute_one<Int>("""
    update {access.own_account(customer)} set stored_bytes = stored_bytes + {bytes}
    returning stored_bytes
    """))

  if stored > customer_quota_bytes {
    fail error.new(413, "a customer can store at most 1 GiB", code: "over_quota")
  }
}

type Recipients = List<Int> where 1 <= it.size <= 100

// `to` and `answers` have no default, since the ticket may have gained customers and questions
// while the agent was writing.
data NewReply is Json { body: Body, to: Recipients, answers: MessageIds, attachments: Files = [] }

fn reply(agent: Agent, edit tx: Tx, id: Int, new: NewReply) -> Created<Sent> {
  claim if succeeds { sent_once() and storage.saved_once() }
  claim before send(_, _, draft, _) {
    draft.kind == :reply
      and draft.ticket_id == id
      and every reader: Int { draft.readers.has(reader) == new.to.has(reader) }
  }

  // It answers those of its recipients' questions in this ticket that are in `answers`.
  claim before storage.save(_, _, thread, after) {
    storage.was_loaded(id, :whole, thread)
      and last send returned written
      and every i, message in thread {
        after[i]
          == if threads.is_unanswered(message)
              and new.to.has(message.author_id)
              and new.answers.has(message.id) {
                Message { ..message, answered_by: written.id }
              } else {
                message
              }
      }
  }

  // A question that the agent didn't name keeps the ticket open and due, even one that arrived or
  // was merged in while they were writing.
  claim before storage.save(_, _, thread, after) {
    every message in thread {
      if threads.is_unanswered(message) and not new.answers.has(message.id) {
        threads.status(after) == :open
          and threads.deadline(after) is some(due)
          and due <= message.sent_at + 24h
      }
    }
  }

  // The ticket's size is only held against a reply that nobody is waiting for.
  claim before room.check_size(_) {
    last storage.load_to_change returned thread and every message in thread {
      if threads.is_unanswered(message) and new.to.has(message.author_id) {
        not new.answers.has(message.id)
      }
    }
  }

  // And no other reply gets into a full ticket.
  claim before storage.save(_, _, thread, after) {
    thread.size < 1000 or any i, message in thread {
      threads.is_unanswered(message) and not threads.is_unanswered(after[i])
    }
  }

  messages = access.all_messages(agent)
  thread = storage.load_to_change(edit tx, messages, id)
  readers = sorted_once_each(new.to)
  if not threads.participants(thread).has_all(Set.of(readers)) {
    fail error.conflict("to can only name this ticket's participants", code: "not_a_participant")
  }

  if not Set.of(threads.answerable(thread, readers)).has_all(Set.of(new.answers)) {
    fail error.conflict(
      "answers can only name questions in this ticket, from the customers in to",
      code: "not_answerable",
    )
  }

  room.check_reply(thread, readers, new.answers)
  draft = Draft { ticket_id: id, kind: :reply, author_id: agent.id, readers, body: new.body }
  sent = send(edit tx, messages, draft, new.attachments)
  storage.save(edit tx, messages, thread, threads.answer(thread, sent.id, readers, new.answers))
  Created(sent)
}

data NewNote is Json { body: Body, attachments: Files = [] }

// If the ticket is full, the database refuses the note (room.stet).
fn add_note(agent: Agent, edit tx: Tx, id: Int, new: NewNote) -> Created<Sent> {
  claim if succeeds { sent_once() }
  claim before send(_, _, draft, _) {
    draft.kind == :note and draft.ticket_id == id and draft.readers.is_empty()
  }

  messages = access.all_messages(agent)
  thread = storage.load_to_change(edit tx, messages, id)
  author_id = agent.id

  // A note leaves the ticket's status as it was.
  is_solved = threads.status(thread) == :solved
  draft = Draft { ticket_id: id, kind: :note, author_id, readers: [], body: new.body, is_solved }
  Created(send(edit tx, messages, draft, new.attachments))
}

// ## Reading

data StoredMessage is Json {
  id: Int,
  ticket_id: Int,
  kind: Kind,
  author_id: Int,
  readers: List<Int>,
  sent_at: Moment,
  body: Text,
  excerpt_of: Int?,
  divided_by: Int?,
}

StoredMessage is Row { id as "message_id" }

fn StoredMessage.shown_to(self, user: MaybeStaff<Login>) -> StoredMessage {
  customer = access.customer_id(user) else return self
  StoredMessage {
    ..self,
    readers: threads.readers_shown_to(customer, @kind, @readers),
    divided_by: none,
  }
}

// `answered_by` is never shown, since it may be a reply that the caller can't read.
data ThreadRow { message: StoredMessage, answered_by: Int?, place: Text }

// A page's `next` is tied to its column's name. Calling the place `id` keeps one that was handed
// out before there were excerpts working.
ThreadRow is Row { place as "id" }

fn thread_rows(messages: sql.Rows<Messages>, ticket: Int) -> sql.Rows<ThreadRow> {
  """
    select place_of(id, excerpt_of) as id, id as message_id, ticket_id, kind, author_id, readers,
      sent_at, body, excerpt_of, divided_by, answered_by
    from {messages} where ticket_id = {ticket}
    """
}

data ShownMessage is Json {
  message: Flat<StoredMessage>,
  attachments: List<Attachment>,
  is_waiting: Bool?,  // It's left out for a customer.
  excerpts: List<Excerpt>?,
}

fn list_messages(
  user: MaybeStaff<Login>,
  edit tx: Tx,
  id: Int,
  paging: owned.Wanted<100>,
) -> Page<ShownMessage> {
  // A customer is only shown messages that they can read, and each with its own files.
  claim if succeeds and access.customer_id(user) is some(customer) {
    last Tx.page<ThreadRow> returned stored
      and result.items.size == stored.items.size
      and every i, found in stored.items {
        found.message.readers.has(customer)
          and result.items[i].message.value == StoredMessage {
            ..found.message,
            readers: threads.readers_shown_to(customer, found.message.kind, found.message.readers),
            divided_by: none,
          }
          and every file in result.items[i].attachments { file.message_id == found.message.id }
      }
  }

  // A message only lists its own excerpts to a customer, and only those that they can read.
  claim if succeeds and access.customer_id(user) is some(customer) {
    last excerpts.find returned stored and every shown in result.items {
      if shown.excerpts is some(listed) {
        every excerpt in listed {
          any found in stored {
            found.excerpt == excerpt
              and found.excerpt_of == shown.message.value.id
              and found.readers.has(customer)
          }
        }
      }
    }
  }

  // Staff are told which messages are unanswered questions, and customers aren't.
  claim if succeeds {
    last Tx.page<ThreadRow> returned stored
      and result.items.size == stored.items.size
      and every i, found in stored.items {
        if access.customer_id(user) is none {
          result.items[i].message.value == found.message
            and result.items[i].is_waiting
              == some(found.message.kind == :question and found.answered_by is none)
        } else {
          result.items[i].is_waiting is none
        }
      }
  }

  visible = access.visible_messages(user)
  ticket_id = storage.follow_ticket(edit tx, visible, id)
  page = tx.page<ThreadRow>(thread_rows(visible, ticket_id), "id", paging.page())
  for found in page.items { access.check_reader(user, found.message.readers) }

  ids = page.items.map(found => found.message.id)
  quoted = excerpts.find(edit tx, visible, ids)
  for found in quoted { access.check_reader(user, found.readers) }

  files = attachments.list(edit tx, visible, ids)
  is_staff = access.customer_id(user) is none
  items = page.items.map(found => ShownMessage {
    message: Flat(found.message.shown_to(user)),
    attachments: files.filter(file => file.message_id == found.message.id),
    is_waiting: if is_staff {
      threads.awaits_reply(found.message.kind, found.answered_by)
    } else {
      none
    },
    excerpts: excerpts.of_original(quoted, found.message.id),
  })

  Page { items, next: page.next }
}
