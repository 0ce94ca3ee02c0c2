// A ticket's subject and status, and lists of tickets. merge_split.tests has merging and splitting.
import json
import keys
import tasks
import server/scenarios { anonymous }
import ./helpers {
  Person, Sent, admin, agent, ann_and_ticket, customer, database_refuses, day_after, queue_entries,
  refused_field, saying, with_server, with_stored,
}

with scenarios
with Keys, keys.KeyChecks = helpers.test_keys()

// ## Subjects

test "a line with just a no-break space isn't a ticket's subject" {
  with_server(() => {
    ann = customer("ann")
    expect ann.sees(ann.open("\u{a0}\nNo power").ticket_id, "subject") == `"No power"`
  })
}

test "a subject is the first line that has text, whatever kind of space comes before it" {
  with_server(() => {
    ann = customer("ann")
    for space in helpers.every_space() {
      expect ann.post("/tickets", saying("{space}")).status() == 400
      for line in ["No power", "é".repeat(81)] {
        ticket = ann.open("{space}\r\n{space}{line}\r\nThanks").ticket_id
        expect ann.get("/tickets/{ticket}").text_at("subject") == line.first_chars(80)
      }
    }
  })
}

test "an upgrade mends a blank subject, which still can't be reworded" {
  blank: Sql = """
    insert into message (ticket_id, kind, author_id, readers, body)
    values (1, 'question', 2, array[2], chr(160) || chr(10) || 'No power')
    """

  with_stored(:without_unicode_subjects, [ann_and_ticket, blank], () => {
    expect admin().get("/tickets/1").text_at("subject") == "No power"
    expect not database_refuses("update message set subject = 'All is well'")
    expect admin().get("/tickets/1").text_at("subject") == "No power"
  })
}

// ## Status

test "a ticket is solved only once it's answered, and a question opens it again" {
  with_server(() => {
    (ann, gil) = (customer("ann"), agent("gil"))
    ticket = ann.open("No power").ticket_id
    expect gil.solve(ticket) == 409 and gil.status(ticket) == "open"
    expect database_refuses("update message set is_solved = true")

    _ = gil.reply(ticket, "Plug it in", to: [ann])
    expect ann.solve(ticket) == 403 and ann.status(ticket) == "pending"
    expect gil.solve(ticket) == 204 and ann.status(ticket) == "solved"
    _ = gil.note(ticket, "An easy one")
    expect gil.status(ticket) == "solved"
    _ = ann.ask(ticket, "Still none")
    expect gil.status(ticket) == "open"
  })
}

test "a note that was written while a ticket was open leaves it pending, but only for staff" {
  with_server(() => {
    (ann, gil) = (customer("ann"), agent("gil"))
    ticket = ann.open("No power").ticket_id
    _ = gil.reply(ticket, "Plug it in", to: [ann])
    expect gil.solve(ticket) == 204

    follow_up = ann.ask(ticket, "No water")
    _ = gil.note(ticket, "That's another problem")
    _ = gil.split(ticket, [follow_up])
    expect gil.status(ticket) == "pending" and ann.status(ticket) == "solved"

    expect gil.solve(ticket) == 204
    for person in [ann, gil] { expect person.status(ticket) == "solved" }
  })
}

test "a reply in a solved ticket makes it pending, and starts no wait" {
  with_server(() => {
    (ann, gil) = (customer("ann"), agent("gil"))
    ticket = ann.open("No power").ticket_id
    _ = gil.reply(ticket, "Plug it in", to: [ann])
    expect gil.solve(ticket) == 204

    _ = gil.answer(ticket, [], to: [ann])
    for person in [ann, gil] {
      expect person.status(ticket) == "pending" and person.sees(ticket, "deadline") == "null"
    }

    expect queue_entries().is_empty()
  })
}

test "a question that's sent during a solve leaves the ticket open" {
  set_time_limit(120s)
  with_server(() => {
    (ann, gil) = (customer("ann"), agent("gil"))
    ticket = ann.open("No power").ticket_id
    _ = gil.reply(ticket, "Plug it in", to: [ann])
    (again, status) = simulate(
      only: [],
      () => tasks.all(() => ann.ask(ticket, "Still none"), () => gil.solve(ticket)),
    )
    expect status is 204 | 409
    expect gil.lists("?status=open") == [ticket] and gil.deadline(ticket) == day_after(again)
  })
}

// ## Lists

test "a list has the caller's tickets, newest first, by status and a page at a time" {
  with_server(() => {
    (ann, bo, gil) = (customer("ann"), customer("bo"), agent("gil"))
    [solved, pending, open] =
      ["One", "Two", "Three"].map(body => ann.open(body).ticket_id) else panic("three")
    bos = bo.open("Four").ticket_id
    for ticket in [solved, pending] { _ = gil.reply(ticket, "Done", to: [ann]) }
    expect gil.solve(solved) == 204

    expect ann.lists() == [open, pending, solved] and bo.lists() == [bos]
    expect gil.lists("?status=open") == [bos, open] and ann.lists("?status=open") == [open]
    expect gil.lists("?status=pending") == [pending] and gil.lists("?status=solved") == [solved]
    expect gil.lists("?after={gil.get("/tickets?limit=3").text_at("next")}") == [solved]
    expect gil.get("/tickets?status=lost").status() == 400
  })
}

// ## Listing one participant's tickets

// Ann and Al are colleagues, and Bo is a stranger to them. Each question opens a ticket, so the
// first is in ticket 1. Ann asks the first and the third, Bo the second, and Al the fourth. Al is
// copied in on the first.
data Desk {
  ann: Person,
  al: Person,
  bo: Person,
  gil: Person,
  first: Sent,
  second: Sent,
  third: Sent,
}

fn four_tickets() -> Desk {
  (ann, al, bo, gil) = (customer("ann"), customer("al"), customer("bo", none), agent("gil"))
  first = ann.open("No power. No water.", cc: [al])
  second = bo.open("It's dark")
  third = ann.open("No sound")
  expect al.open("No heat").ticket_id == 4
  Desk { ann, al, bo, gil, first, second, third }
}

fn Person.lists_for(self, participant: Person, status: Str = "") -> List<Int> {
  @lists("?participant={participant.id}&status={status}")
}

test "staff list the tickets that a customer wrote in or was copied in on" {
  with_server(() => {
    Desk { ann, al, bo, gil, .. } = four_tickets()
    expect gil.lists_for(ann) == [3, 1] and gil.lists_for(al) == [4, 1] and gil.lists_for(bo) == [2]
    expect gil.lists("?participant=") == [4, 3, 2, 1]
    expect anonymous().get("/tickets?participant={ann.id}").status() == 401
  })
}

test "an id that's nobody's, or a member of staff's, is like a customer with no tickets" {
  with_server(() => {
    Desk { ann, gil, first, .. } = four_tickets()
    cy = customer("cy", none)
    _ = gil.answer(1, [first], to: [ann])
    _ = gil.note(1, "Hm")
    for caller in [gil, ann] {
      expect caller.lists_for(cy).is_empty()
      no_tickets = caller.get("/tickets?participant={cy.id}")
      for id in [cy.id, gil.id, 999_999, 0, -1, Int.max_value(), Int.min_value()] {
        reply = caller.get("/tickets?participant={id}")
        expect reply.status() == 200 and reply.body == no_tickets.body
      }
    }
  })
}

test "a participant has to be an integer" {
  with_server(() => {
    gil = agent("gil")
    for value in ["ann", "2.5", "2,3", "%20", "9223372036854775808"] {
      expect refused_field(gil.get("/tickets?participant={value}")) == "participant"
    }
  })
}

test "a customer lists the tickets that they share with a colleague" {
  with_server(() => {
    Desk { ann, al, .. } = four_tickets()
    expect ann.lists_for(al) == [1] and ann.lists_for(ann) == [3, 1] and al.lists_for(ann) == [1]
  })
}

test "only a participant's tickets count towards a page" {
  with_server(() => {
    Desk { ann, gil, .. } = four_tickets()
    _ = ann.ask(3, "Hello?")
    query = "?participant={ann.id}&limit=1"
    next_query = "{query}&after={gil.get("/tickets{query}").text_at("next")}"
    expect gil.lists(query) == [3] and gil.lists(next_query) == [1]
    expect json.parse(gil.get("/tickets{next_query}").body).at("next").opt_text() is none
  })
}

test "a participant's tickets follow their messages through replies, divisions, merges and splits" {
  with_server(() => {
    Desk { ann, al, bo, gil, first, second, third } = four_tickets()
    _ = gil.answer(3, [third], to: [ann])
    expect gil.lists_for(ann, "open") == [1] and gil.lists_for(ann, "pending") == [3]
    expect gil.lists_for(ann, "solved").is_empty()

    expect gil.quote(first, "No water.").ticket_id == 5
    expect gil.lists_for(ann) == [5, 3, 1] and gil.lists_for(al) == [5, 4, 1]

    // Ticket 2 is shown as Bo's question makes it, though it's listed for Ann's.
    expect gil.merge(3, into: 2) == 200
    expect gil.lists_for(ann) == [5, 2, 1] and gil.lists_for(bo) == [2]
    expect json.decode<Heading>(gil.get("/tickets?participant={ann.id}").json_at("items.1"))
      == Heading { id: 2, subject: "It's dark", status: :open, deadline: helpers.day_after(second) }
    expect gil.lists_for(ann, "open") == [5, 2, 1] and gil.lists_for(ann, "pending").is_empty()

    expect gil.split(2, [second]) == 6
    expect gil.lists_for(bo) == [6] and gil.lists_for(ann, "pending") == [2]

    // This leaves just the reply in ticket 2.
    expect gil.split(2, [third]) == 7
    expect gil.lists_for(ann) == [7, 5, 2, 1] and ann.lists_for(ann) == [7, 5, 2, 1]

    expect gil.solve(2) == 204
    expect gil.lists_for(ann) == [7, 5, 2, 1] and gil.lists_for(ann, "solved") == [2]
  })
}

test "a customer only finds another by a question that they share, and not by a merge or a reply" {
  with_server(() => {
    Desk { ann, al, bo, gil, .. } = four_tickets()
    expect gil.merge(2, into: 3) == 200 and gil.merge(4, into: 3) == 200
    expect ann.lists_for(bo).is_empty() and ann.lists_for(al) == [1]

    _ = gil.reply(3, "It's back", to: [ann, al, bo])
    expect ann.lists_for(bo).is_empty() and ann.lists_for(al) == [1]

    _ = al.ask(3, "Is yours back?", cc: [ann])
    expect ann.lists_for(bo).is_empty() and ann.lists_for(al) == [3, 1]
  })
}
