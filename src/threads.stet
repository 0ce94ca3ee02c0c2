// The help desk's rules, as functions of plain values. A thread is the messages that one ticket
// holds.
import json { Json }
import sql { Row }

// A question is anything that a customer writes. Staff write replies, and notes for each other.
pub type Kind = question | reply | note
pub Kind is Json
pub Kind is Row

// All of a message but its body and its files.
pub data Message {
  id: Int,
  ticket_id: Int,
  kind: Kind,
  author_id: Int,
  readers: List<Int>,  // The customers who may read it. Staff read everything.
  sent_at: Moment,
  subject: Text,  // The start of its first line.
}

pub Message is Row

// ## Who takes part

// The readers that `customer` is told of. One reply may go to strangers whose tickets were merged,
// so it shows each of them only themselves. A question's author chose to copy the others in.
pub fn readers_shown_to(customer: Int, kind: Kind, readers: [Int]) -> List<Int> {
  claim every reader in result {
    readers.has(reader) and (kind == :question or reader == customer)
  }

  claim result.has(customer) == readers.has(customer)

  readers.filter(reader => kind == :question or reader == customer)
}

pub fn participants(thread: [Message]) -> Set<Int> {
  claim every customer: Int {
    result.has(customer) == any message in thread { message.readers.has(customer) }
  }

  var found = Set<Int>()
  for message in thread { found.extend(message.readers) }
  found
}

pub fn participants_shown_to(customer: Int, thread: [Message]) -> Set<Int> {
  // A customer only hears of another through a question that both of them can read.
  claim every other in result {
    other == customer or any message in thread {
      message.kind == :question and message.readers.has(customer) and message.readers.has(other)
    }
  }

  var found = Set<Int>()
  for message in thread {
    if message.readers.has(customer) {
      found.extend(readers_shown_to(customer, message.kind, message.readers))
    }
  }

  found
}
