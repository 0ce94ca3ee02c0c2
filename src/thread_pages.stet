// The route that shows a ticket's messages, a page at a time.
import format { Flat }
import json { Json }
import sql { Row }
import server/db { Page, Tx }
import server/http { MaybeStaff }
import server/owned
import server/verbs { Verbs }
import ./access { Login, Messages }
import ./attachments { Attachment }
import ./excerpts { Excerpt }
import ./requests
import ./storage
import ./threads { Kind }

pub fn add_routes(edit router: http.Router<Login>) {
  // The largest page is 40 MB of JSON, which can take longer to write than the usual limit allows.
  router.with(
    requests.thread_limits,
    group => group.query("GET /tickets/:id/messages", list_messages),
  )
}

// The stored fields of a message that go into the answer. Staff get them as they are, and a
// customer gets what `shown_to` leaves.
data ShowableFields is Json {
  id: Int,
  ticket_id: Int,
  kind: Kind,
  author_id: Int,
  readers: List<Int>,
  sent_at: Moment,
  body: Text,
  excerpt_of: Int?,
  divided_by: Int?,
}

ShowableFields is Row { id as "message_id" }

fn ShowableFields.shown_to(self, user: MaybeStaff<Login>) -> ShowableFields {
  customer = access.customer_id(user) else return self
  ShowableFields {
    ..self,
    readers: threads.readers_shown_to(customer, @kind, @readers),
    divided_by: none,
  }
}

// What's read from the database. The other two fields are never shown: `place` orders the thread,
// and `answered_by` may be a reply that the caller can't read.
data LoadedRow { message: ShowableFields, answered_by: Int?, place: Text }

// A page's `next` is tied to its column's name. Calling the place `id` keeps one that was handed
// out before there were excerpts working.
LoadedRow is Row { place as "id" }

fn thread_rows(messages: sql.Rows<Messages>, ticket: Int) -> sql.Rows<LoadedRow> {
  """
    select place_of(id, excerpt_of) as id, id as message_id, ticket_id, kind, author_id, readers,
      sent_at, body, excerpt_of, divided_by, answered_by
    from {messages} where ticket_id = {ticket}
    """
}

// What's sent for each message, with what has been looked up or worked out for it.
data PageItem is Json {
  message: Flat<ShowableFields>,
  attachments: List<Attachment>,
  is_waiting: Bool?,  // It's left out for a customer.
  excerpts: List<Excerpt>?,
}

fn list_messages(
  user: MaybeStaff<Login>,
  edit tx: Tx,
  id: Int,
  paging: owned.Wanted<100>,
) -> Page<PageItem> {
  // A customer is only shown messages that they can read, and each with its own files.
  claim if succeeds and access.customer_id(user) is some(customer) {
    last Tx.page<LoadedRow> returned stored
      and result.items.size == stored.items.size
      and every i, found in stored.items {
        found.message.readers.has(customer)
          and result.items[i].message.value == ShowableFields {
            ..found.message,
            readers: threads.readers_shown_to(customer, found.message.kind, found.message.readers),
            divided_by: none,
          }
          and every file in result.items[i].attachments { file.message_id == found.message.id }
      }
  }

  // A message only lists its own excerpts to a customer, and only those that they can read.
  claim if succeeds and access.customer_id(user) is some(customer) {
    last excerpts.find returned stored and every shown in result.items {
      if shown.excerpts is some(listed) {
        every excerpt in listed {
          any found in stored {
            found.excerpt == excerpt
              and found.excerpt_of == shown.message.value.id
              and found.readers.has(customer)
          }
        }
      }
    }
  }

  // Staff are told which messages are unanswered questions, and customers aren't.
  claim if succeeds {
    last Tx.page<LoadedRow> returned stored
      and result.items.size == stored.items.size
      and every i, found in stored.items {
        if access.customer_id(user) is none {
          result.items[i].message.value == found.message
            and result.items[i].is_waiting
              == some(found.message.kind == :question and found.answered_by is none)
        } else {
          result.items[i].is_waiting is none
        }
      }
  }

  visible = access.visible_messages(user)
  ticket_id = storage.follow_ticket(edit tx, visible, id)
  page = tx.page<LoadedRow>(thread_rows(visible, ticket_id), "id", paging.page())
  for found in page.items { access.check_reader(user, found.message.readers) }

  ids = page.items.map(found => found.message.id)
  quoted = excerpts.find(edit tx, visible, ids)
  for found in quoted { access.check_reader(user, found.readers) }

  files = attachments.list(edit tx, attachments.of_messages(visible, ids), ids)
  is_staff = access.customer_id(user) is none
  items = page.items.map(found => PageItem {
    message: Flat(found.message.shown_to(user)),
    attachments: files.filter(file => file.message_id == found.message.id),
    is_waiting: if is_staff {
      threads.is_waiting(found.message.kind, found.answered_by)
    } else {
      none
    },
    excerpts: excerpts.of_original(quoted, found.message.id),
  })

  Page { items, next: page.next }
}
