// The limit on a ticket's size, which is there because a whole thread is loaded to show or change
// it. A change that would leave a ticket with over 1,000 messages gets 409, with two exceptions:
// - A reply that ends a wait always gets in.
// - A question is only counted against the messages that its author can read, or its refusal would
//   tell them of the others.
//
// The database keeps all of this, by room_unless_awaited and room_for_moved_message in
// database.stet. A note or a question adds one row, so its route leaves the check to those. But
// they only run at the commit, by when a merge or a reply may have rewritten a whole thread, so
// those two routes check here first.
import error
import ./threads { Message }

// The database's two rules have the same number, so changing it takes a migration.
const max_messages = 1000

// Fails if a ticket would have too many, with the same words as the database.
pub fn check_size(messages: Int) {
  if messages > max_messages {
    fail error.conflict("A ticket can hold at most 1,000 messages.")
  }
}

// Fails if `thread` has no room for a reply to `readers` that names `questions`.
pub fn check_reply(thread: [Message], readers: [Int], questions: [Int]) {
  if threads.ends_a_wait(thread, readers, questions) { return }
  check_size(thread.size + 1)
}
