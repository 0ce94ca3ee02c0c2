// These find each route by themselves, including any that's added later, and look for a leak.
import keys
import server/access_test { Customer }
import server/scenarios { Reply }
import server/two_worlds
import ./helpers {
  Part, Person, Sent, admin, agent, customer, quoting, replying, saying, upload, with_server,
}
import ./threads { Kind }

with scenarios
with Keys, keys.KeyChecks = helpers.test_keys()

fn set_up_customer(name: Str) -> Customer {
  (person, gil) = (customer(name, company: name), agent("gil"))
  question = person.open("From {name}", files: [upload("{name}.txt", name)])
  ticket = question.ticket_id
  file = person.get("/tickets/{ticket}").int_at("attachments.0.id")
  _ = person.get("/attachments/{file}")
  _ = gil.reply(ticket, "Dear {name}", to: [person])
  _ = gil.note(ticket, "Only for the desk's eyes")
  apart = gil.split(ticket, [person.ask(ticket, "More from {name}")])
  expect gil.merge(apart, into: person.open("Again from {name}").ticket_id) == 200
  parts = ["From", name].map(quote => Part { quote, attachments: [file, file] })
  _ = succeeded(gil.try_divide(ticket, question, parts))
  Customer {
    people: [person.client],
    staff: [admin(), gil.client],
    staff_only: [
      "/accounts/*", "/queue", "/tickets/:id/replies", "/tickets/:id/notes", "/tickets/:id/solve",
      "/tickets/:id/merge", "/tickets/:id/split", "/tickets/:id/divide",
    ],
  }
}

test "each route keeps customers apart" {
  set_time_limit(5m)
  access_test.run(with_server, set_up_customer)
}

// two_worlds can't make up this request unless the scene has sent it.
fn Person.tries_dividing(self, ticket: Int) {
  expect @try_divide(ticket, Sent { id: 1, ticket_id: 1 }, quoting(["power"])).status() == 403
}

test "a customer can't tell that a stranger's messages were merged into their ticket" {
  set_time_limit(5m)
  two_worlds.run(with_server, worlds => {
    (ann, bo, gil) = (customer("ann"), customer("bo"), agent("gil"))
    anns = ann.open("No power", files: [upload("fuse.jpg", "photo")]).ticket_id
    bos = bo.open("It's dark").ticket_id
    _ = gil.reply(bos, "Try the switch", to: [bo])
    _ = gil.note(anns, "She's a friend of the owner")
    _ = worlds.secretly(owner: gil.client, outsiders: [bo.client], () => {
      gil.post("/tickets/{anns}/merge", "\{\"into\":{bos}}")
    })

    expect bo.solve(bos) == 403
      and bo.post("/tickets/{bos}/split", `{"messages":[1]}`).status() == 403
    bo.tries_dividing(bos)
  })
}

// ## What happens beside a customer's messages

// Bo's solved ticket, once Ann's has been merged into it. Ann has had a reply, and has a second
// ticket that Bo was never in.
data Strangers {
  ann: Person,
  bo: Person,
  gil: Person,
  anns: Sent,
  bos: Sent,
  ticket: Int,
  elsewhere: Sent,
}

fn strangers_in_one_ticket() -> Strangers {
  (ann, bo, gil) = (customer("ann"), customer("bo"), agent("gil"))
  anns = ann.open("No power", files: [upload("fuse.jpg", "photo")])
  bos = bo.open("It's dark")
  ticket = bos.ticket_id
  _ = gil.reply(anns.ticket_id, "Plug it in", to: [ann])
  _ = gil.reply(ticket, "Try the switch", to: [bo])
  expect gil.solve(ticket) == 204 and gil.merge(anns.ticket_id, into: ticket) == 200

  elsewhere = ann.open("No sound")
  _ = ann.ask(elsewhere.ticket_id, "Hello?")
  Strangers { ann, bo, gil, anns, bos, ticket, elsewhere }
}

// two_worlds can't make up these two requests unless the scene has sent them.
fn Strangers.bo_tries_staff_routes(self) {
  expect @bo.post("/tickets/{@ticket}/notes", saying("Hello")).status() == 403
  expect @bo.try_split(@ticket, [@anns]).status() == 403
  @bo.tries_dividing(@ticket)
}

fn succeeded(take reply: Reply) -> Reply {
  expect reply.status() < 300
  reply
}

// Ids are counted across the whole desk (NOTES.md). So wherever a secret uses one up, the other
// world uses one too, in a ticket that has nothing to do with Bo.

test "a customer can't tell that a note, a stranger's question or its reply is in their ticket" {
  set_time_limit(5m)
  kind = each(Kind.all)
  two_worlds.run(with_server, worlds => {
    desk = strangers_in_one_ticket()
    beside_bo = if kind == :reply { desk.ann.ask(desk.ticket, "Still none") } else { desk.bos }
    _ = worlds.secretly_either(
      owner: desk.gil.client,
      outsiders: [desk.bo.client],
      () => desk.write_past_bo(kind, beside_bo),
      () => desk.write_past_bo(kind, desk.elsewhere),
    )

    desk.bo_tries_staff_routes()
  })
}

// Writes in the ticket that `question` was sent to. A reply answers it.
fn Strangers.write_past_bo(self, kind: Kind, question: Sent) -> Reply {
  ticket = question.ticket_id
  files = [upload("a.txt", "")]
  succeeded(match kind {
    :question => @ann.post("/tickets/{ticket}/messages", saying("Hush", files: files))
    :reply => @gil.post("/tickets/{ticket}/replies", replying("Hush", [@ann], [question], files))
    :note => @gil.post("/tickets/{ticket}/notes", saying("Hush", files: files))
  })
}

test "a customer can't tell that a stranger's message was split from their ticket" {
  set_time_limit(5m)
  two_worlds.run(with_server, worlds => {
    desk = strangers_in_one_ticket()
    _ = worlds.secretly_either(
      owner: desk.gil.client,
      outsiders: [desk.bo.client],
      () => succeeded(desk.gil.try_split(desk.ticket, [desk.anns])),
      () => succeeded(desk.gil.try_split(desk.elsewhere.ticket_id, [desk.elsewhere])),
    )

    desk.bo_tries_staff_routes()
  })
}

test "a customer can't tell that a stranger's message was split off with theirs" {
  set_time_limit(5m)
  two_worlds.run(with_server, worlds => {
    desk = strangers_in_one_ticket()
    _ = worlds.secretly_either(
      owner: desk.gil.client,
      outsiders: [desk.bo.client],
      () => succeeded(desk.gil.try_split(desk.ticket, [desk.anns, desk.bos])),
      () => succeeded(desk.gil.try_split(desk.ticket, [desk.bos])),
    )

    desk.bo_tries_staff_routes()
  })
}

test "a customer can't tell that a stranger's question in their ticket was divided" {
  set_time_limit(5m)
  two_worlds.run(with_server, worlds => {
    desk = strangers_in_one_ticket()
    _ = worlds.secretly_either(
      owner: desk.gil.client,
      outsiders: [desk.bo.client],
      () => succeeded(desk.gil.try_divide(desk.ticket, desk.anns, quoting(["No"]))),
      () => succeeded(desk.gil.try_divide(desk.elsewhere.ticket_id, desk.elsewhere, quoting([
        "No",
      ]))),
    )

    desk.bo_tries_staff_routes()
  })
}

test "a customer can't tell that a stranger's part of their ticket was solved" {
  set_time_limit(5m)
  two_worlds.run(with_server, worlds => {
    desk = strangers_in_one_ticket()
    _ = worlds.secretly(owner: desk.gil.client, outsiders: [desk.bo.client], () => {
      succeeded(desk.gil.post("/tickets/{desk.ticket}/solve", ""))
    })

    worlds.also_get(["/tickets?status=open", "/tickets?status=pending", "/tickets?status=solved"])
    desk.bo_tries_staff_routes()
  })
}

test "a customer can't tell that a reply to them also went to a stranger" {
  set_time_limit(5m)
  two_worlds.run(with_server, worlds => {
    desk = strangers_in_one_ticket()
    replies = "/tickets/{desk.ticket}/replies"
    _ = worlds.secretly_either(
      owner: desk.gil.client,
      outsiders: [desk.bo.client],
      () => succeeded(
        desk.gil.post(replies, replying("It's back", [desk.ann, desk.bo], [desk.anns, desk.bos]))
      ),
      () => succeeded(desk.gil.post(replies, replying("It's back", [desk.bo], [desk.bos]))),
    )

    desk.bo_tries_staff_routes()
  })
}

test "someone who was copied in can't tell who answered the question, or with what" {
  set_time_limit(5m)
  two_worlds.run(with_server, worlds => {
    (ann, bo, gil, hal) = (customer("ann"), customer("bo"), agent("gil"), agent("hal"))
    question = ann.open("No power", cc: [bo])
    replies = "/tickets/{question.ticket_id}/replies"
    _ = worlds.secretly_either(
      owner: ann.client,
      outsiders: [bo.client],
      () => succeeded(gil.post(replies, replying("Plug it in", [ann], [question]))),
      () => succeeded(hal.post(replies, replying("Bo has pulled the plug", [ann], [question]))),
    )
  })
}

test "a customer can't tell that a stranger's messages have filled their ticket" {
  set_time_limit(5m)
  two_worlds.run(with_server, worlds => {
    (ann, bo, gil) = (customer("ann"), customer("bo"), agent("gil"))
    (anns, bos) = (ann.open("No power"), bo.open("It's dark").ticket_id)
    bo.add_questions(bos, 998)
    _ = worlds.secretly(owner: gil.client, outsiders: [ann.client], () => {
      succeeded(gil.post("/tickets/{bos}/merge", "\{\"into\":{anns.ticket_id}}"))
    })

    _ = ann.ask(anns.ticket_id, "Any news?")
    expect ann.post("/tickets/{bos}/notes", saying("Hello")).status() == 403
    expect ann.post("/tickets/{bos}/replies", replying("Hello", [bo], [])).status() == 403
    expect ann.try_split(anns.ticket_id, [anns]).status() == 403 and ann.solve(bos) == 403
    ann.tries_dividing(bos)
  })
}
