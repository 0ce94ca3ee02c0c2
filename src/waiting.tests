// When a question stops waiting, and the deadline that it gives its ticket until then.
import json
import keys
import sql
import tasks
import server/scenarios { move_clock }
import ./helpers {
  Person, Sent, agent, ann_and_ticket, customer, day_after, queue_entries, refused, refused_field,
  sent, with_server, with_stored,
}

with scenarios
with Keys, keys.KeyChecks = helpers.test_keys()

// ## Replies and deadlines

test "only a reply that the author can read stops the clock" {
  with_server(() => {
    (ann, bo, gil) = (customer("ann"), customer("bo"), agent("gil"))
    first = ann.open("No power", cc: [bo])
    ticket = first.ticket_id
    move_clock(1h)
    _ = ann.ask(ticket, "Hello?")
    _ = gil.note(ticket, "Looking")
    _ = gil.reply(ticket, "Is Ann in today?", to: [bo])
    expect gil.deadline(ticket) == day_after(first)
    expect ann.reads(ticket) == ["No power", "Hello?"]

    _ = gil.reply(ticket, "Plug it in", to: [ann, bo])
    expect gil.deadline(ticket) is none
    expect ann.get("/tickets/{ticket}/messages").json_at("items.2.readers") == "[2]"
    expect gil.get("/tickets/{ticket}/messages").json_at("items.4.readers") == "[2,3]"

    move_clock(1h)
    again = ann.ask(ticket, "Still none")
    expect ann.deadline(ticket) == day_after(again)
    expect bo.deadline(ticket) is none  // He can't read that one.
  })
}

test "a reply can answer some questions and leave the rest waiting" {
  with_server(() => {
    (ann, gil) = (customer("ann"), agent("gil"))
    first = ann.open("No power")
    ticket = first.ticket_id
    move_clock(1h)
    second = ann.ask(ticket, "And no sound")
    _ = gil.answer(ticket, [], to: [ann])
    expect gil.deadline(ticket) == day_after(first)
    _ = gil.answer(ticket, [first], to: [ann])
    expect gil.deadline(ticket) == day_after(second)
  })
}

test "a reply answers a question whose time is later than its own" {
  // That happens if the reply's transaction began first, or the database's clock was set back.
  from_tomorrow: Sql = """
    insert into message (ticket_id, kind, author_id, readers, body, sent_at)
    values (1, 'question', 2, array[2], 'No power', now() + interval '1 day')
    """

  with_stored(:current, [ann_and_ticket, from_tomorrow], () => {
    _ = sent(
      agent("gil").post("/tickets/1/replies", `{"body":"Plug it in","to":[2],"answers":[1]}`)
    )
    expect queue_entries().is_empty()
  })
}

test "a deadline goes by when questions were sent, and not by their ids" {
  out_of_order: Sql = """
    insert into message (ticket_id, kind, author_id, readers, body, sent_at)
    select 1, 'question', 2, array[2], 'No power', now() - hours * interval '1 hour'
    from unnest(array[1, 3, 2]) hours
    """

  with_stored(:current, [ann_and_ticket, out_of_order], () => {
    (gil, due) = (agent("gil"), day_after(Sent { id: 2, ticket_id: 1 }))
    expect gil.deadline(1) == due and helpers.queue()[0].deadline == due
    expect json.decode<Moment>(gil.get("/tickets").json_at("items.0.deadline")) == due
  })
}

test "a question that's sent or merged in during a reply is still waiting" {
  set_time_limit(120s)
  with_server(() => {
    (ann, gil, hal) = (customer("ann"), agent("gil"), agent("hal"))
    (other, first) = (ann.open("No sound"), ann.open("No power"))
    ticket = first.ticket_id
    (again, _) = simulate(
      only: [],
      () => tasks.all(
        () => ann.ask(ticket, "Hello?"),
        () => tasks.all(
          () => hal.merge(other.ticket_id, into: ticket),
          () => gil.answer(ticket, [first], to: [ann]),
        ),
      ),
    )

    expect gil.deadline(ticket) == day_after(other)
    _ = gil.answer(ticket, [other], to: [ann])
    expect gil.deadline(ticket) == day_after(again)
  })
}

test "a reply that names no questions doesn't clear one that was merged in unseen" {
  with_server(() => {
    (ann, gil) = (customer("ann", none), agent("gil"))
    (invoice, login) = (ann.open("Invoice wrong"), ann.open("Login"))
    ticket = login.ticket_id
    expect gil.merge(invoice.ticket_id, into: ticket) == 200

    for body in [
      `{"body":"Reset password","to":[2]}`,
      `{"body":"Reset password","to":[2],"answers":null}`,
    ] {
      refusal = gil.post("/tickets/{ticket}/replies", body)
      expect gil.deadline(ticket) == day_after(invoice)
      expect refused_field(refusal) == "answers"
    }

    expect gil.reads(ticket) == ["Invoice wrong", "Login"]
    expect gil.sees_waiting(ticket) == [invoice.id, login.id]
    expect queue_entries() == [(ann.id, ticket)] and helpers.queue()[0].unanswered == 2
  })
}

// ## Which questions are waiting

// The queue's entry for someone who has just this question waiting in a ticket.
fn Person.queue_entry(self, question: Sent, ticket: Int) -> helpers.Wait {
  helpers.Wait {
    customer_id: @id,
    ticket_id: ticket,
    waiting_since: day_after(question) - 24h,
    deadline: day_after(question),
    unanswered: 1,
    is_overdue: false,
  }
}

test "staff see a question as waiting until a reply names it" {
  with_server(() => {
    (ann, gil) = (customer("ann", none), agent("gil"))
    (invoice, login) = (ann.open("Invoice wrong"), ann.open("Login"))
    ticket = login.ticket_id
    expect gil.merge(invoice.ticket_id, into: ticket) == 200
    expect gil.sees_waiting(ticket) == [invoice.id, login.id]

    _ = gil.answer(ticket, [login], to: [ann])
    expect gil.sees_waiting(ticket) == [invoice.id]
    expect gil.status(ticket) == "open" and gil.deadline(ticket) == day_after(invoice)
    expect helpers.queue() == [ann.queue_entry(invoice, ticket)]
    expect refused(gil.post("/tickets/{ticket}/solve", "")) == "409 still_waiting"

    _ = gil.note(ticket, "Asking accounts")
    _ = gil.answer(ticket, [], to: [ann])
    _ = gil.answer(ticket, [login], to: [ann])
    expect gil.reads(ticket).size == 6 and gil.sees_waiting(ticket) == [invoice.id]
    expect ann.reads(ticket).size == 5
    for field in ["is_waiting", "answered_by"] {
      expect not ann.get("/tickets/{ticket}/messages").contains(field)
    }

    apart = gil.split(ticket, [login])
    expect gil.sees_waiting(apart).is_empty()
    expect gil.status(apart) == "pending" and gil.deadline(apart) is none
    _ = gil.answer(ticket, [invoice], to: [ann])
    expect gil.status(ticket) == "pending" and gil.deadline(ticket) is none
    expect queue_entries().is_empty()
  })
}

test "a follow-up that's sent after the agent read the thread is still waiting" {
  with_server(() => {
    (ann, bo, gil) = (customer("ann", none), customer("bo", none), agent("gil"))
    (anns, bos) = (ann.open("No power"), bo.open("It's dark"))
    ticket = bos.ticket_id
    expect gil.merge(anns.ticket_id, into: ticket) == 200
    expect gil.sees_waiting(ticket) == [anns.id, bos.id]

    again = bo.ask(ticket, "And cold")
    _ = gil.answer(ticket, [anns, bos], to: [ann, bo])
    expect gil.sees_waiting(ticket) == [again.id]
    expect helpers.queue() == [bo.queue_entry(again, ticket)]
    expect ann.status(ticket) == "pending"
    for person in [bo, gil] { expect person.status(ticket) == "open" }
  })
}
