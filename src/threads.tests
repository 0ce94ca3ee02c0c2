const ann = 1
const bo = 2
const gil = 9

fn at(hour: Int) -> Moment { Moment.epoch() + 1h * hour }

// A message in ticket 1, whose id is the hour at which it was sent.
fn message(hour: Int, kind: Kind, author_id: Int, readers: [Int]) -> Message {
  Message { id: hour, ticket_id: 1, kind, author_id, readers, sent_at: at(hour), subject: "" }
}

fn question(hour: Int, author: Int) -> Message { message(hour, :question, author, [author]) }

test "a reply to two strangers doesn't introduce them" {
  thread = [question(1, ann), question(2, bo), message(3, :reply, gil, [ann, bo])]
  expect participants(thread) == Set.of([ann, bo])
  expect participants_shown_to(ann, thread) == Set.of([ann])
  expect participants_shown_to(bo, [message(1, :question, ann, [ann, bo])]) == Set.of([ann, bo])
}
