// Who takes part in a thread, and its deadline, on plain values with no server.
const ann = 1
const bo = 2
const gil = 9

fn at(hour: Int) -> Moment { Moment.epoch() + 1h * hour }

// A message in ticket 1, whose id is the hour at which it was sent.
fn message(hour: Int, kind: Kind, author_id: Int, readers: [Int]) -> Message {
  Message { id: hour, ticket_id: 1, kind, author_id, readers, sent_at: at(hour), subject: "" }
}

fn question(hour: Int, author: Int) -> Message { message(hour, :question, author, [author]) }

test "a reply to two strangers doesn't introduce them" {
  thread = [question(1, ann), question(2, bo), message(3, :reply, gil, [ann, bo])]
  expect participants(thread) == Set.of([ann, bo])
  expect participants_shown_to(ann, thread) == Set.of([ann])
  expect participants_shown_to(bo, [message(1, :question, ann, [ann, bo])]) == Set.of([ann, bo])
}

test "the deadline comes from the oldest unanswered question, in any order" {
  answered = Message { ..question(1, ann), answered_by: 7 }
  expect deadline([question(5, ann), answered, question(3, bo), question(3, ann)]) == at(27)
  expect deadline([answered, message(2, :note, gil, [])]) is none
  expect deadline([]) is none
  expect deadline([question(80_000_000, ann)]) == at(80_000_024)
}
