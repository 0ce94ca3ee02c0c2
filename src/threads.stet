// The help desk's rules, as functions of plain values. A thread is the messages that one ticket
// holds.
import json { Json }
import sql { Row }

// A question is anything that a customer writes. Staff write replies, and notes for each other.
pub type Kind = question | reply | note
pub Kind is Json
pub Kind is Row

// The readers that `customer` is told of. One reply may go to strangers whose tickets were merged,
// so it shows each of them only themselves. A question's author chose to copy the others in.
pub fn readers_shown_to(customer: Int, kind: Kind, readers: [Int]) -> List<Int> {
  claim every reader in result {
    readers.has(reader) and (kind == :question or reader == customer)
  }

  claim result.has(customer) == readers.has(customer)

  readers.filter(reader => kind == :question or reader == customer)
}
