// The supervisor's queue. It's read straight from the unanswered questions, so a merge or a split
// has nothing to update, and can't reset anyone's wait.
import format { Flat }
import json { Json }
import sql { Row }
import server/db { Page }
import server/http
import server/owned
import server/verbs { Verbs }
import ./access { Login, Supervisor }
import ./threads

pub fn add_routes(edit router: http.Router<Login>) { router.read("GET /queue", show_queue) }

// One customer's wait in one ticket.
data Wait is Json, Row {
  customer_id: Int,
  customer_name: Text,
  ticket_id: Int,
  waiting_since: Moment,
  unanswered: Int,
}

data Entry is Json { wait: Flat<Wait>, deadline: Moment, is_overdue: Bool }

fn show_queue(supervisor: Supervisor, paging: owned.Wanted<100>) -> Page<Entry> {
  waits: sql.Rows<Wait> = """
    select author_id as customer_id, name as customer_name, ticket_id,
      min(sent_at) as waiting_since, count(*) as unanswered
    from {access.waiting_questions(supervisor)}
      join {access.accounts_to_manage(supervisor)} on account.id = author_id
    group by ticket_id, author_id, name
    """

  page = db.page<Wait>(waits, "waiting_since, ticket_id, customer_id", paging.page())
  now = Clock.now()
  items = page.items.map(wait => {
    deadline = threads.reply_due(wait.waiting_since)
    Entry { wait: Flat(wait), deadline, is_overdue: now > deadline }
  })

  Page { items, next: page.next }
}
