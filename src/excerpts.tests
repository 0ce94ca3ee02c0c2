// Dividing a question into excerpts.
import keys
import tasks
import server/scenarios { move_clock }
import server/test_db
import ./attachments { Attachment }
import ./helpers {
  Part, Person, Sent, add_person, admin, agent, ann_and_ticket, customer, day_after, excerpts_in,
  queue_entries, quoting, refused, refused_field, replying, upload, with_server, with_stored,
}

with scenarios
with Keys, keys.KeyChecks = helpers.test_keys()

const three_problems: Str = "Hi team,\nI can't log in.\nThe invoice is wrong.\nExport hangs."

// Ann has written about three problems and copied Al in, and then Bo, a stranger, about another.
// Gil has quoted the invoice and the export into tickets of their own.
data Desk {
  ann: Person,
  al: Person,
  bo: Person,
  gil: Person,
  original: Sent,
  bos: Sent,
  invoice: Sent,
  export: Sent,
}

fn Person.files(self, ticket: Int) -> List<Attachment> {
  json.decode<List<Attachment>>(@sees(ticket, "attachments"))
}

const invoice_file = 1

fn divided_desk() -> Desk {
  (ann, al, bo, gil) = (customer("ann"), customer("al"), customer("bo", none), agent("gil"))
  original = ann.open(three_problems, cc: [al], files: [upload("invoice.pdf", [0, 255])])
  bos = bo.open("Billing is down")
  move_clock(5h)
  parts = [
    Part { quote: "The invoice is wrong.", attachments: [invoice_file] },
    Part { quote: "Export hangs." },
  ]

  [invoice, export] =
    excerpts_in(gil.try_divide(original.ticket_id, original, parts)) else panic("two excerpts")

  Desk { ann, al, bo, gil, original, bos, invoice, export }
}

// ## Waiting

test "each excerpt has a ticket of its own, with the original's readers and deadline" {
  with_server(() => {
    Desk { ann, al, bo, gil, original, bos, invoice, export } = divided_desk()
    expect gil.sees(invoice.ticket_id, "subject") == `"The invoice is wrong."`
    expect gil.sees(invoice.ticket_id, "participants") == "[{ann.id},{al.id}]"
    expect al.reads(export.ticket_id) == ["Export hangs."]
    expect ann.reads(original.ticket_id) == [three_problems]
    expect bo.get("/tickets/{invoice.ticket_id}").status() == 404

    anns = [original, invoice, export].map(question => question.ticket_id)
    for ticket in anns {
      expect gil.status(ticket) == "open" and gil.deadline(ticket) == day_after(original)
    }

    expect queue_entries() == anns.map(ticket => (ann.id, ticket)) + [(bo.id, bos.ticket_id)]
    expect helpers.queue().all(wait => wait.unanswered == 1)
  })
}

// Answers the original and solves its ticket, and then answers the export.
fn Desk.answer_two(self) -> (Sent, Sent) {
  first = @gil.answer(@original.ticket_id, [@original], to: [@ann])
  expect @gil.solve(@original.ticket_id) == 204
  (first, @gil.answer(@export.ticket_id, [@export], to: [@ann]))
}

test "an excerpt waits until a reply names that excerpt" {
  with_server(() => {
    Desk { ann, bo, gil, original, bos, invoice, export, .. } = divided_desk()
    _ = gil.answer(original.ticket_id, [original], to: [ann])
    expect gil.solve(original.ticket_id) == 204
    expect queue_entries()
      == [(ann.id, invoice.ticket_id), (ann.id, export.ticket_id), (bo.id, bos.ticket_id)]

    replies = "/tickets/{invoice.ticket_id}/replies"
    expect refused(gil.post(replies, replying("Done", [ann], [original]))) == "409 not_answerable"
    _ = gil.answer(export.ticket_id, [export], to: [ann])
    expect gil.status(export.ticket_id) == "pending"
    expect queue_entries() == [(ann.id, invoice.ticket_id), (bo.id, bos.ticket_id)]
  })
}

test "a supervisor divides a question, merges it back, and answers both parts with one reply" {
  with_server(() => {
    (ann, gil, sue) = (customer("ann"), agent("gil"), add_person("sue", "supervisor"))
    question = ann.open("No power. No water.")
    ticket = question.ticket_id
    excerpt = sue.quote(question, "No water.")
    expect sue.merge(excerpt.ticket_id, into: ticket) == 200
    _ = sue.answer(ticket, [question, excerpt], to: [ann])
    expect sue.solve(ticket) == 204
    expect gil.get("/tickets/{ticket}/messages").int_at("items.1.divided_by") == sue.id
    for person in [ann, gil] { expect person.status(ticket) == "solved" }
  })
}

test "when two agents recover the same problem from a solved ticket at once, only one does" {
  set_time_limit(120s)
  with_server(() => {
    (ann, gil) = (customer("ann"), agent("gil"))
    question = ann.open(" Printer jams. Refund due.\n")
    ticket = question.ticket_id
    _ = gil.answer(ticket, [question], to: [ann])
    expect gil.solve(ticket) == 204
    expect refused(gil.try_divide(ticket, question, quoting(["Printer jams. Refund due."])))
      == "400 not_a_quote"

    (agents, parts) = ([gil.with_key("a"), agent("hal").with_key("b")], quoting(["Refund due."]))
    replies = simulate(
      only: [],
      () => tasks.map_index(2, i => agents[i].try_divide(ticket, question, parts)),
    )
    winner = if replies[0].status() == 201 { 0 } else { 1 }
    expect refused(replies[1 - winner]) == "409 already_divided"
    made = excerpts_in(replies[winner])
    expect excerpts_in(agents[winner].try_divide(ticket, question, parts)) == made

    refund = made[0].ticket_id
    expect gil.lists() == [refund, ticket] and gil.status(ticket) == "solved"
    expect gil.status(refund) == "open" and gil.deadline(refund) == day_after(question)
  })
}

// ## Files

test "an excerpt has its own copy of a chosen file, for the same readers" {
  with_server(() => {
    Desk { al, bo, gil, original, invoice, export, .. } = divided_desk()
    first = Attachment { id: invoice_file, message_id: original.id, name: "invoice.pdf", size: 2 }
    expect gil.files(original.ticket_id) == [first]
    expect gil.files(invoice.ticket_id) == [Attachment { ..first, id: 2, message_id: invoice.id }]
    expect gil.files(export.ticket_id).is_empty()
    expect al.get("/attachments/2").bytes() == [0, 255] and bo.get("/attachments/2").status() == 404
  })
}

test "parts may share files, which come once each, in the original's order, and use no quota" {
  with_server(() => {
    (ann, gil) = (customer("ann"), agent("gil"))
    question = ann.open("One Two", files: ["c", "a", "b"].map(name => upload(name, name)))
    quota = test_db.rows("select stored_bytes from account order by id")
    made = excerpts_in(gil.try_divide(question.ticket_id, question, [
      Part { quote: "One", attachments: List.filled(11, 3) + [1] },
      Part { quote: "Two", attachments: [3, 2, 1] },
    ]))

    expect made.map(excerpt => ann.file_names(excerpt.ticket_id).join("")) == ["cb", "cab"]
    for file in made.flat_map(excerpt => ann.files(excerpt.ticket_id)) {
      expect ann.get("/attachments/{file.id}").bytes() == file.name.bytes
    }

    expect test_db.rows("select stored_bytes from account order by id") == quota
  })
}

// ## Order

fn ids(messages: [Sent]) -> List<Int> { messages.map(message => message.id) }

test "an excerpt stands where its original would, and gives a stranger's ticket its heading" {
  with_server(() => {
    Desk { bo, gil, original, bos, invoice, .. } = divided_desk()
    ticket = bos.ticket_id
    bos_view = bo.get("/tickets/{ticket}").body
    expect gil.merge(invoice.ticket_id, into: ticket) == 200
    for limit in [1, 100] {
      expect gil.pages_through(ticket, limit) == ids([invoice, bos])
    }

    expect gil.sees(ticket, "subject") == `"The invoice is wrong."`
    expect gil.deadline(ticket) == day_after(original)
    for field in ["id", "subject", "deadline"] {
      expect gil.get("/tickets").json_at("items.1.{field}") == gil.sees(ticket, field)
    }

    expect bo.reads(ticket) == ["Billing is down"] and bo.get("/tickets/{ticket}").body == bos_view
    expect bo.get("/attachments/{gil.files(ticket)[0].id}").status() == 404
  })
}

// Merges every ticket into the original's.
fn Desk.gather(self) -> Int {
  for (source, target) in [(@invoice, @bos), (@export, @original), (@bos, @original)] {
    expect @gil.merge(source.ticket_id, into: target.ticket_id) == 200
  }

  @original.ticket_id
}

test "excerpts that are merged back follow their original, and are still answered separately" {
  with_server(() => {
    desk = divided_desk()
    Desk { ann, al, bo, gil, original, bos, invoice, export } = desk
    (first, second) = desk.answer_two()
    ticket = desk.gather()
    for limit in [1, 2, 100] {
      expect gil.pages_through(ticket, limit)
        == ids([original, invoice, export, bos, first, second])
      expect ann.pages_through(ticket, limit) == ids([original, invoice, export, first, second])
      expect al.pages_through(ticket, limit) == ids([original, invoice, export])
      expect bo.pages_through(ticket, limit) == ids([bos])
    }

    _ = gil.answer(ticket, [original, export], to: [ann])
    expect gil.sees_waiting(ticket) == ids([invoice, bos])
    expect gil.deadline(gil.split(ticket, [invoice])) == day_after(original)
  })
}

test "the order holds where ids gain a digit, and for the largest" {
  last_id = each(6, 7, 8, 96, Int.max_value() - 5)
  with_server(() => {
    (ann, gil) = (customer("ann"), agent("gil"))
    expect not helpers.database_refuses("select setval('message_id_seq', {last_id})")
    first = ann.open("One Two Three")
    ticket = first.ticket_id
    second = ann.ask(ticket, "Four Five")
    (five, three, two) =
      (gil.quote(second, "Five"), gil.quote(first, "Three"), gil.quote(first, "Two"))
    for excerpt in [two, three, five] { expect gil.merge(excerpt.ticket_id, into: ticket) == 200 }
    expect ann.pages_through(ticket, 1) == ids([first, three, two, second, five])
  })
}

// ## In a thread

// Which of the fields about excerpts a ticket's first message has, each with its JSON.
fn Person.sees_links(self, ticket: Int) -> List<Text> {
  page = @get("/tickets/{ticket}/messages?limit=1")
  ["excerpt_of", "divided_by", "excerpts"]
    .filter(field => page.contains(field))
    .map(field => "{field} {page.json_at("items.0.{field}")}")
}

test "an excerpt names its original, and only staff see who made it" {
  with_server(() => {
    Desk { ann, bo, gil, original, bos, invoice, .. } = divided_desk()
    expect ann.sees_links(invoice.ticket_id) == ["excerpt_of {original.id}"]
    expect gil.sees_links(invoice.ticket_id) == ["excerpt_of {original.id}", "divided_by {gil.id}"]
    for person in [bo, gil] { expect person.sees_links(bos.ticket_id).is_empty() }
  })
}

test "an original says where each of its excerpts is now" {
  with_server(() => {
    Desk { ann, al, bo, gil, original, bos, invoice, export } = divided_desk()
    expect gil.merge(invoice.ticket_id, into: bos.ticket_id) == 200
    listed = json.encode([Sent { ..invoice, ticket_id: bos.ticket_id }, export])
    for person in [ann, al, gil] {
      expect person.sees_links(original.ticket_id) == ["excerpts {listed}"]
    }

    expect gil.merge(bos.ticket_id, into: original.ticket_id) == 200
    expect bo.sees_links(original.ticket_id).is_empty()
  })
}

// ## Refusals

// The queue, and everyone's list and threads.
fn Desk.views(self) -> List<Text> {
  var views: List<Text> = [admin().get("/queue").body]
  for person in [@ann, @al, @bo, @gil] {
    views.push(person.get("/tickets").body)
    for ticket in person.lists() { views.push(person.get("/tickets/{ticket}/messages").body) }
  }

  views
}

test "a division that's refused stores nothing" {
  with_server(() => {
    desk = divided_desk()
    Desk { ann, gil, original, bos, invoice, .. } = desk
    (reply, _) = desk.answer_two()
    ticket = desk.gather()
    (note, elsewhere) = (gil.note(ticket, "Here it is"), ann.open("No sound"))
    (before, login) = (desk.views(), "I can't log in.")

    for quote in ["the invoice is wrong.", "Hi team, Export hangs.", three_problems, "Hi\0"] {
      expect refused(gil.try_divide(ticket, original, quoting([quote]))) == "400 not_a_quote"
    }

    // The first is the invoice's copy, which is in this ticket too.
    for file in [2, 99] {
      part = Part { quote: login, attachments: [invoice_file, file] }
      expect refused(gil.try_divide(ticket, original, [part])) == "400 not_its_file"
    }

    for again in ["Export hangs.", login] {
      expect refused(gil.try_divide(ticket, original, quoting([login, again])))
        == "409 already_divided"
    }

    for (message, quote) in [(invoice, "invoice"), (reply, "Here"), (note, "Here")] {
      expect refused(gil.try_divide(ticket, message, quoting([quote]))) == "409 not_divisible"
    }

    for message in [elsewhere, Sent { id: 99, ticket_id: ticket }] {
      expect refused(gil.try_divide(ticket, message, quoting(["No"]))) == "409 not_in_ticket"
    }

    expect refused_field(gil.try_divide(ticket, original, [])) == "parts"
    expect refused_field(gil.try_divide(ticket, original, quoting(["\n"]))) == "parts[0].quote"
    expect refused(gil.try_divide(bos.ticket_id, bos, quoting(["Billing"]))) == "409 merged"
    expect gil.try_divide(99, original, quoting([login])).status() == 404
    expect ann.try_divide(ticket, original, quoting([login])).status() == 403
    expect desk.views() == before and test_db.rows("select id from ticket").size == 5
  })
}

test "no kind of space makes a quote, or makes the whole question into one" {
  with_server(() => {
    (ann, gil) = (customer("ann"), agent("gil"))
    for space in helpers.every_space() {
      question = ann.open("{space}é{space}b{space}")
      ticket = question.ticket_id
      expect refused_field(gil.try_divide(ticket, question, quoting(["{space}"])))
        == "parts[0].quote"
      for quote in ["é{space}b", "{space}é{space}b", "é{space}b{space}", "e\u{301}{space}"] {
        expect refused(gil.try_divide(ticket, question, quoting([quote]))) == "400 not_a_quote"
      }

      // These overlap, and differ only by a space, which is kept.
      for quote in ["{space}é", "é{space}"] {
        expect ann.reads(gil.quote(question, quote).ticket_id) == [quote]
      }
    }
  })
}

// ## Limits

test "a question has at most ten excerpts" {
  with_server(() => {
    (question, gil) = (customer("ann").open("abcdefghijkl"), agent("gil"))
    ticket = question.ticket_id
    parts = quoting(["a", "b", "c", "d", "e", "f", "g", "h", "i", "j", "k"])
    expect refused_field(gil.try_divide(ticket, question, parts)) == "parts"
    expect excerpts_in(gil.try_divide(ticket, question, parts[..10])).size == 10
    expect refused(gil.try_divide(ticket, question, parts[10..])) == "409 too_many_excerpts"
  })
}

test "a question from before there were excerpts is divided, though its ticket and quota are full" {
  set_time_limit(120s)
  full: Sql = """
    update account set stored_bytes = 1 << 30 where id = 2;
    insert into message (ticket_id, kind, author_id, readers, body, sent_at)
    values (1, 'question', 2, array[2], 'No power. No water.', now() - interval '29 hours');
    insert into message (ticket_id, kind, author_id, readers, body)
    select 1, 'note', 1, '\{}', 'Hm' from generate_series(1, 999)
    """

  with_stored(:without_excerpts, [ann_and_ticket, full], () => {
    (gil, question) = (agent("gil"), Sent { id: 1, ticket_id: 1 })
    sent_at = day_after(question) - 24h
    expect gil.get("/tickets/1/messages").json_at("items.0")
      == `{"id":1,"ticket_id":1,"kind":"question","author_id":2,"readers":[2],"sent_at":`
        + json.encode(sent_at)
        + `,"body":"No power. No water.","attachments":[],"is_waiting":true}`

    water = gil.quote(question, "No water.")
    expect queue_entries() == [(2, 1), (2, water.ticket_id)]
    expect helpers.queue().all(wait => wait.waiting_since == sent_at and wait.is_overdue)
    expect test_db.rows("select id from account where stored_bytes = 1 << 30").size == 1
  })
}
