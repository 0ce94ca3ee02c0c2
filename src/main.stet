// A help desk that merges and splits tickets, and remembers who may read each message. Any number
// of copies can share the database. NOTES.md has the rules that must always hold.

import cores
import keys
import settings
import system
import server/config
import server/db { Db }
import server/http
import ./access { Login, Role }
import ./accounts
import ./attachments
import ./database
import ./excerpts
import ./messages
import ./queue
import ./quota
import ./storage
import ./thread_pages
import ./threads
import ./tickets

// ## Rules for every route, including any that's added later

// Only these reach the messages that a customer can read. Each claims that it shows no others, so
// give a new one such a claim before you list it.
claim never uses access.visible_messages except [
  tickets.show_ticket,
  tickets.list_tickets,
  thread_pages.list_messages,
  attachments.download,
]

// This one only uses them to find its ticket.
claim never uses access.messages_of except [messages.follow_up]

// Only these write. So a stored message is only changed by `storage.save`, whose callers have to
// prove that it keeps its words and its readers.
claim never uses Db.write except [
  storage.save,
  messages.send,
  quota.charge,
  excerpts.add,
  access.new_ticket,
  accounts.add_account,
  accounts.replace_token,
]

// Nothing is written until the same transaction has found that its caller's token still works.
claim before Db.write inside db.change { access.check_token returned _ }

// Nobody gains or loses a message.
claim before storage.save(_, _, was, now) {
  every customer: Int {
    every id: Int {
      threads.can_read(customer, id, now) == threads.can_read(customer, id, was)
    }
  }
}

// A wait only ends by a reply that's sent in the same transaction, and that its customer can read.
claim before storage.save(_, _, was, now) inside db.change {
  every i, message in was {
    if threads.is_unanswered(message) and not threads.is_unanswered(now[i]) {
      any messages.send(_, _, draft, _) returned sent {
        draft.kind == :reply
          and draft.readers.has(message.author_id)
          and now[i].answered_by == sent.id
      }
    }
  }
}

// ## The server

fn add_routes(edit router: http.Router<Login>) {
  accounts.add_routes(edit router)
  thread_pages.add_routes(edit router)
  messages.add_routes(edit router)
  attachments.add_routes(edit router)
  tickets.add_routes(edit router)
  excerpts.add_routes(edit router)
  queue.add_routes(edit router)
  router.health("/healthz", () => true)
}

// HOSTS lists the names that the server answers to, and DATABASE_URL names the database.
fn main() {
  system.private_file_modes()  // so that this machine's other users can't read what it saves
  host = settings.host("HOST") else "127.0.0.1"
  port = settings.port("PORT") else 8080
  admin_token = Keys.get("ADMIN_TOKEN") else fail config.invalid("ADMIN_TOKEN", "it isn't set")
  if not keys.has_min_size(admin_token, 16) {
    fail config.invalid("ADMIN_TOKEN", "it's under 16 bytes, so it could be guessed")
  }

  http_config = http.Config { max_body: 65_536, staff_role: Int(Role.agent) }

  // Check the settings first, since a migration can't be undone.
  http_config.validate(host)

  // Transactions behave as if they ran one at a time, across all copies of the server. So what a
  // handler has checked is still true when it commits.
  var opened = db.open_from_settings(db.all_serializable())
  opened.migrate<database.Migrations>()

  cores.each(config.core_count(port), _ => {
    with Db = opened {
      http.serve(
        host,
        port,
        http_config,
        request => access.sign_in(request, admin_token),
        http.json_errors,
        add_routes,
      )
    }
  })
}
