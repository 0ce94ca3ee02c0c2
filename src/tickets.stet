// The routes that show a ticket. Nothing about a ticket is stored, so it's rebuilt for each caller
// from the messages that they may read.
import error
import json { Json }
import server/db { Tx }
import server/http { MaybeStaff }
import server/verbs { Verbs }
import ./access
import ./storage
import ./threads { Message }

pub fn add_routes(edit router: http.Router<Text>) { router.query("GET /tickets/:id", show_ticket) }

data Ticket { id: Int, subject: Text, deadline: Moment?, participants: List<Int> }
Ticket is Json { writes_null = true }

fn show_ticket(user: MaybeStaff<Text>, edit tx: Tx, id: Int) -> Ticket {
  thread = storage.load(edit tx, access.visible_messages(user), [id])
  first = error.found(thread.first())
  Ticket {
    id,
    subject: first.subject,
    deadline: threads.deadline(thread),
    participants: participants_shown(thread, access.customer_id(user)),
  }
}

fn participants_shown(thread: [Message], customer: Int?) -> List<Int> {
  match customer {
    some(id) => threads.participants_shown_to(id, thread).keys().sorted()
    none => threads.participants(thread).keys().sorted()
  }
}
