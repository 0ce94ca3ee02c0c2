// The routes that write messages. A message's readers come from the request that writes it, and
// never from its ticket, so no merge can widen them.
import error
import json { Json }
import sql { Row }
import server/db { Tx }
import server/http { Created }
import server/row
import server/verbs { Verbs }
import ./access { Agent, Customer, Login, Messages }
import ./attachments { Files }
import ./quota
import ./requests { MessageIds }
import ./room
import ./storage
import ./threads { Kind, Message }
import ./words

pub fn add_routes(edit router: http.Router<Login>) {
  router.with(requests.writing_limits, group => {
    group.change("POST /tickets", open_ticket)
    group.change("POST /tickets/:id/messages", follow_up)
    group.change("POST /tickets/:id/replies", reply)
    group.change("POST /tickets/:id/notes", add_note)
  })
}

type Body = Text where it.size <= 65_536 and not words.is_blank(it)
type CustomerIds = List<Int> where it.size <= 100

data Draft {
  ticket_id: Int,
  kind: Kind,
  author_id: Int,
  readers: List<Int>,
  body: Text,
  is_solved: Bool = false,
}

data Sent is Json, Row { id: Int, ticket_id: Int }

fn send(
  edit tx: Tx,
  messages: sql.Writable<Messages, sql.Everyone>,
  draft: Draft,
  files: Files,
) -> Sent {
  sent = row.required(tx.execute_one<Sent>("""
    insert into {messages} (ticket_id, kind, author_id, readers, body, is_solved)
    values ({draft.ticket_id}, {draft.kind}, {draft.author_id}, {draft.readers}::int8[],
      {draft.body}, {draft.is_solved})
    returning id, ticket_id
    """))

  attachments.attach(edit tx, messages, sent.id, files)
  sent
}

spec fn sent_once() -> Bool { send.calls.size == 1 and send returned _ }

fn sorted_once_each(ids: [Int]) -> List<Int> {
  claim every id: Int { result.has(id) == ids.has(id) }

  Set.of(ids).keys().sorted()
}

// ## Questions

data NewQuestion is Json { body: Body, cc: CustomerIds = [], attachments: Files = [] }

// It's read by its author and the colleagues that they named, whoever else is in the ticket.
spec fn is_question_from(customer: Customer, cc: [Int], draft: Draft) -> Bool {
  draft.kind == :question
    and draft.author_id == customer.id
    and any access.are_colleagues(_, asker, ids) returned true {
      asker.id == customer.id and ids == cc
    }
    and every reader: Int {
      draft.readers.has(reader) == (reader == customer.id or cc.has(reader))
    }
}

fn open_ticket(customer: Customer, edit tx: Tx, new: NewQuestion) -> Created<Sent> {
  claim if succeeds { sent_once() }
  claim before send(_, _, draft, _) { is_question_from(customer, new.cc, draft) }

  ask(edit tx, customer, access.new_ticket(edit tx), new)
}

// If the ticket is full for this customer, the database refuses the question (room.stet).
fn follow_up(customer: Customer, edit tx: Tx, id: Int, new: NewQuestion) -> Created<Sent> {
  claim if succeeds { sent_once() }
  claim before send(_, _, draft, _) { is_question_from(customer, new.cc, draft) }

  ask(edit tx, customer, storage.follow_ticket(edit tx, access.messages_of(customer), id), new)
}

fn ask(edit tx: Tx, customer: Customer, ticket_id: Int, new: NewQuestion) -> Created<Sent> {
  claim before send(_, _, draft, _) { draft.ticket_id == ticket_id }

  if not access.are_colleagues(edit tx, customer, new.cc) {
    fail error.bad_request("cc can only name customers of your company", code: "not_a_colleague")
  }

  quota.charge(edit tx, customer, new.body, new.attachments)
  readers = sorted_once_each(new.cc + [customer.id])
  draft = Draft { ticket_id, kind: :question, author_id: customer.id, readers, body: new.body }
  Created(send(edit tx, access.own_questions(customer), draft, new.attachments))
}

// ## Replies

type Recipients = List<Int> where 1 <= it.size <= 100

// `to` and `answers` have no default, since the ticket may have gained customers and questions
// while the agent was writing.
data NewReply is Json { body: Body, to: Recipients, answers: MessageIds, attachments: Files = [] }

fn reply(agent: Agent, edit tx: Tx, id: Int, new: NewReply) -> Created<Sent> {
  claim if succeeds { sent_once() and storage.saved_once() }
  claim before send(_, _, draft, _) {
    draft.kind == :reply
      and draft.ticket_id == id
      and every reader: Int { draft.readers.has(reader) == new.to.has(reader) }
  }

  // It answers those of its recipients' questions in this ticket that are in `answers`.
  claim before storage.save(_, _, thread, after) {
    storage.was_loaded(id, :whole, thread)
      and last send returned written
      and every i, message in thread {
        after[i]
          == if threads.is_unanswered(message)
              and new.to.has(message.author_id)
              and new.answers.has(message.id) {
                Message { ..message, answered_by: written.id }
              } else {
                message
              }
      }
  }

  // A question that the agent didn't name keeps the ticket open and due, even one that arrived or
  // was merged in while they were writing.
  claim before storage.save(_, _, thread, after) {
    every message in thread {
      if threads.is_unanswered(message) and not new.answers.has(message.id) {
        threads.status(after) == :open
          and threads.deadline(after) is some(due)
          and due <= message.sent_at + 24h
      }
    }
  }

  // The ticket's size is only held against a reply that nobody is waiting for.
  claim before room.check_size(_) {
    last storage.load_to_change returned thread and every message in thread {
      if threads.is_unanswered(message) and new.to.has(message.author_id) {
        not new.answers.has(message.id)
      }
    }
  }

  // And no other reply gets into a full ticket.
  claim before storage.save(_, _, thread, after) {
    thread.size < 1000 or any i, message in thread {
      threads.is_unanswered(message) and not threads.is_unanswered(after[i])
    }
  }

  messages = access.all_messages(agent)
  thread = storage.load_to_change(edit tx, messages, id)
  readers = sorted_once_each(new.to)
  if not threads.participants(thread).has_all(Set.of(readers)) {
    fail error.conflict("to can only name this ticket's participants", code: "not_a_participant")
  }

  if not Set.of(threads.answerable(thread, readers)).has_all(Set.of(new.answers)) {
    fail error.conflict(
      "answers can only name questions in this ticket, from the customers in to",
      code: "not_answerable",
    )
  }

  room.check_reply(thread, readers, new.answers)
  draft = Draft { ticket_id: id, kind: :reply, author_id: agent.id, readers, body: new.body }
  sent = send(edit tx, messages, draft, new.attachments)
  storage.save(edit tx, messages, thread, threads.answer(thread, sent.id, readers, new.answers))
  Created(sent)
}

// ## Notes

data NewNote is Json { body: Body, attachments: Files = [] }

// If the ticket is full, the database refuses the note (room.stet).
fn add_note(agent: Agent, edit tx: Tx, id: Int, new: NewNote) -> Created<Sent> {
  claim if succeeds { sent_once() }
  claim before send(_, _, draft, _) {
    draft.kind == :note and draft.ticket_id == id and draft.readers.is_empty()
  }

  messages = access.all_messages(agent)
  thread = storage.load_to_change(edit tx, messages, id)
  author_id = agent.id

  // A note leaves the ticket's status as it was.
  is_solved = threads.status(thread) == :solved
  draft = Draft { ticket_id: id, kind: :note, author_id, readers: [], body: new.body, is_solved }
  Created(send(edit tx, messages, draft, new.attachments))
}
