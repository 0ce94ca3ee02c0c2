// The help desk's rules, as functions of plain values. A thread is the messages that one ticket
// holds.
import json { Json }
import sql { Row }

// A question is anything that a customer writes. Staff write replies, and notes for each other.
pub type Kind = question | reply | note
pub Kind is Json
pub Kind is Row

// All of a message but its body and its files.
pub data Message {
  id: Int,
  ticket_id: Int,
  kind: Kind,
  author_id: Int,
  readers: List<Int>,  // The customers who may read it. Staff read everything.
  sent_at: Moment,
  subject: Text,  // The start of its first line that has text.
  // The reply that answered a question. It's recorded and not worked out from the order of the
  // thread, where a merge could put an unrelated reply after the question.
  answered_by: Int? = none,
  is_solved: Bool = false,
}

pub Message is Row

// Whether `after` has the same messages as `before`, each with its words, its time and its readers.
pub spec fn are_same_messages(before: [Message], after: [Message]) -> Bool {
  after.size == before.size and every i in 0..before.size {
    after[i].id == before[i].id
      and after[i].kind == before[i].kind
      and after[i].author_id == before[i].author_id
      and after[i].readers == before[i].readers
      and after[i].sent_at == before[i].sent_at
      and after[i].subject == before[i].subject
  }
}

// ## Who takes part

// The readers that `customer` is told of. One reply may go to strangers whose tickets were merged,
// so it shows each of them only themselves. A question's author chose to copy the others in.
pub fn readers_shown_to(customer: Int, kind: Kind, readers: [Int]) -> List<Int> {
  claim every reader in result {
    readers.has(reader) and (kind == :question or reader == customer)
  }

  claim result.has(customer) == readers.has(customer)

  // Nobody who was copied in on a question is left out.
  claim if kind == :question { result == readers }

  readers.filter(reader => kind == :question or reader == customer)
}

pub fn participants(thread: [Message]) -> Set<Int> {
  claim every customer: Int {
    result.has(customer) == any message in thread { message.readers.has(customer) }
  }

  var found = Set<Int>()
  for message in thread { found.extend(message.readers) }
  found
}

pub fn participants_shown_to(customer: Int, thread: [Message]) -> Set<Int> {
  // A customer only hears of another through a question that both of them can read.
  claim every other in result {
    other == customer or any message in thread {
      message.kind == :question and message.readers.has(customer) and message.readers.has(other)
    }
  }

  // And they do hear of everyone on such a question.
  claim every message in thread {
    if message.kind == :question and message.readers.has(customer) {
      every other in message.readers { result.has(other) }
    }
  }

  claim result.has(customer) == any message in thread { message.readers.has(customer) }

  var found = Set<Int>()
  for message in thread {
    if message.readers.has(customer) {
      found.extend(readers_shown_to(customer, message.kind, message.readers))
    }
  }

  found
}

// ## Waiting

// The claims use this one, so that a slip in the code below doesn't change what they say.
pub spec fn is_unanswered(message: Message) -> Bool {
  message.kind == :question and message.answered_by is none
}

// A question waits until a reply has answered it.
pub fn is_waiting(kind: Kind, answered_by: Int?) -> Bool {
  kind == :question and answered_by is none
}

fn Message.is_waiting(self) -> Bool { is_waiting(@kind, @answered_by) }

// The same, for a row of the table `message`. It has to match the condition of the index
// message_waiting, or Postgres won't use that.
pub const is_waiting_sql: Sql = "(message.kind = 'question' and message.answered_by is null)"

// ## Deadlines

const time_to_reply = 24h

pub fn reply_due(sent_at: Moment) -> Moment { sent_at + time_to_reply }

pub fn deadline(thread: [Message]) -> Moment? {
  // No unanswered question has to wait more than a day.
  claim every message in thread {
    if is_unanswered(message) { result is some(due) and due <= message.sent_at + 24h }
  }

  // And there's no other source of a deadline.
  claim if result is some(due) {
    any message in thread { is_unanswered(message) and due == message.sent_at + 24h }
  }

  oldest = try thread.filter(message => message.is_waiting()).min_by(message => message.sent_at)
  reply_due(oldest.sent_at)
}

// ## Status

// An open ticket waits for the desk, and a pending one for its customers.
pub type Status = open | pending | solved
pub Status is Json

pub fn status(thread: [Message]) -> Status {
  claim (result == :open) == any message in thread { is_unanswered(message) }
  claim (result == :solved)
    == every message in thread { message.is_solved and not is_unanswered(message) }

  if thread.any(message => message.is_waiting()) { return :open }
  if thread.all(message => message.is_solved) { :solved } else { :pending }
}

// Returns none while someone is waiting, since solving would hide their question. The mark is on
// each message, so that it follows them through merges and splits.
pub fn solve(thread: [Message]) -> List<Message>? {
  claim (result is none) == any message in thread { is_unanswered(message) }
  claim if result is some(after) {
    are_same_messages(thread, after) and status(after) == :solved
  }

  claim if result is some(after) {
    every i, message in thread { after[i] == Message { ..message, is_solved: true } }
  }

  if status(thread) == :open { return none }
  thread.map(message => Message { ..message, is_solved: true })
}

// ## Replies

// The ids of the questions that a reply to `readers` can answer.
pub fn answerable(thread: [Message], readers: [Int]) -> List<Int> {
  claim every id: Int {
    result.has(id) == any message in thread {
      message.id == id and message.kind == :question and readers.has(message.author_id)
    }
  }

  thread.filter(message => message.is_asked_by_one_of(readers)).map(message => message.id)
}

fn Message.is_asked_by_one_of(self, customers: [Int]) -> Bool {
  @kind == :question and customers.has(@author_id)
}

// Whether a reply to `readers` that names `questions` would end this message's wait.
fn Message.would_be_answered(self, readers: [Int], questions: [Int]) -> Bool {
  @is_waiting() and questions.has(@id) and @is_asked_by_one_of(readers)
}

// Whether a reply to `readers` that names `questions` would end anyone's wait.
pub fn ends_a_wait(thread: [Message], readers: [Int], questions: [Int]) -> Bool {
  claim result == any message in thread {
    is_unanswered(message) and questions.has(message.id) and readers.has(message.author_id)
  }

  thread.any(message => message.would_be_answered(readers, questions))
}

// Returns the thread once the reply with this id and these readers has answered `questions`.
pub fn answer(thread: [Message], reply: Int, readers: [Int], questions: [Int]) -> List<Message> {
  claim are_same_messages(thread, result)

  // A wait ends exactly when the reply is to that question, and its author can read the reply.
  claim every i, message in thread {
    if is_unanswered(message) and questions.has(message.id) and readers.has(message.author_id) {
      result[i] == Message { ..message, answered_by: reply }
    } else {
      result[i] == message
    }
  }

  thread.map(message => {
    if message.would_be_answered(readers, questions) {
      Message { ..message, answered_by: reply }
    } else {
      message
    }
  })
}

// ## Merging and splitting

pub spec fn can_read(customer: Int, id: Int, messages: [Message]) -> Bool {
  any message in messages { message.id == id and message.readers.has(customer) }
}

spec fn thread_of(ticket: Int, messages: [Message]) -> [Message] {
  messages.filter(message => message.ticket_id == ticket)
}

// Returns `messages` once those in the ticket `source` have moved to `target`.
pub fn merge(messages: [Message], source: Int, target: Int) -> List<Message> {
  claim are_same_messages(messages, result)
  claim every i, message in messages {
    result[i]
      == if message.ticket_id == source {
        Message { ..message, ticket_id: target }
      } else {
        message
      }
  }

  // Nobody gains or loses a message.
  claim every customer: Int {
    every id: Int {
      can_read(customer, id, result) == can_read(customer, id, messages)
    }
  }

  // The merged ticket is due no later than either of the two was.
  claim every ticket in [source, target] {
    if deadline(thread_of(ticket, messages)) is some(before) {
      deadline(thread_of(target, result)) is some(after) and after <= before
    }
  }

  messages.map(message => {
    if message.ticket_id == source { Message { ..message, ticket_id: target } } else { message }
  })
}

pub type BadSplit = nothing_chosen | not_in_ticket | nothing_left

// Returns `thread` once the messages whose ids are `chosen` have moved to `new_ticket`.
pub fn split(thread: [Message], chosen: [Int], new_ticket: Int) -> List<Message> {
  claim succeeds
    == (chosen.size > 0
      and (every id in chosen {
        any message in thread { message.id == id }
      })
      and (any message in thread { not chosen.has(message.id) }))

  claim if succeeds { are_same_messages(thread, result) }
  claim if succeeds {
    every i, message in thread {
      result[i]
        == if chosen.has(message.id) {
          Message { ..message, ticket_id: new_ticket }
        } else {
          message
        }
    }
  }

  // Nobody gains or loses a message.
  claim if succeeds {
    every customer: Int {
      every id: Int {
        can_read(customer, id, result) == can_read(customer, id, thread)
      }
    }
  }

  // Whichever ticket an unanswered question ends up in is due within a day of when it was asked.
  claim if succeeds {
    every i, message in thread {
      if is_unanswered(message) {
        deadline(thread_of(result[i].ticket_id, result)) is some(due)
          and due <= message.sent_at + 24h
      }
    }
  }

  if chosen.is_empty() { fail BadSplit.nothing_chosen }
  (present, moving) = (Set.of(thread.map(message => message.id)), Set.of(chosen))
  if not chosen.all(id => present.has(id)) { fail BadSplit.not_in_ticket }
  if thread.all(message => moving.has(message.id)) { fail BadSplit.nothing_left }

  thread.map(message => {
    if moving.has(message.id) { Message { ..message, ticket_id: new_ticket } } else { message }
  })
}
