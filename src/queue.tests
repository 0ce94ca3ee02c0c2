// Who may see the queue, and the order that it's in.
import keys
import server/scenarios { move_clock }
import ./helpers { admin, agent, customer, day_after, queue_entries, with_server, with_stored }

with scenarios
with Keys, keys.KeyChecks = helpers.test_keys()

test "everyone keeps their place in the queue through merges and splits" {
  with_server(() => {
    (ann, bo, cy, gil) = (customer("ann"), customer("bo"), customer("cy"), agent("gil"))
    (anns, bos, cys) = (ann.open("One"), bo.open("Two"), cy.open("Three"))
    move_clock(2h)
    _ = ann.ask(anns.ticket_id, "Hello?")
    expect gil.merge(anns.ticket_id, into: cys.ticket_id) == 200
    merged = cys.ticket_id
    expect queue_entries() == [(ann.id, merged), (bo.id, bos.ticket_id), (cy.id, merged)]
    expect admin().get("/queue").int_at("items.0.unanswered") == 2

    apart = gil.split(merged, [anns])
    _ = gil.reply(bos.ticket_id, "Done", to: [bo])
    expect queue_entries() == [(ann.id, apart), (cy.id, merged), (ann.id, merged)]
  })
}

test "the queue is for supervisors, and says who is overdue" {
  with_server(() => {
    (ann, gil) = (customer("ann"), agent("gil"))
    for person in [ann, gil] { expect person.get("/queue").status() == 403 }
    expect queue_entries().is_empty()

    question = ann.open("No power")
    move_clock(23h + 59m)
    entry = admin().get("/queue")
    expect entry.text_at("items.0.customer_name") == "ann"
    expect json.decode<Moment>(entry.json_at("items.0.deadline")) == day_after(question)
    expect entry.json_at("items.0.is_overdue") == "false"
    move_clock(2m)
    expect admin().get("/queue").json_at("items.0.is_overdue") == "true"
  })
}

test "the queue's pages skip nobody when waits began at the same time" {
  tied: Sql = """
    insert into account (name, role) values ('ann', 'customer'), ('bo', 'customer');
    insert into ticket values (default), (default), (default);
    insert into message (ticket_id, kind, author_id, readers, body)
    select ticket.id, 'question', account.id, array[account.id], 'Help'
    from ticket, account where role = 'customer'
    """

  with_stored(:current, [tied], () => {
    expect queue_entries() == [(2, 1), (3, 1), (2, 2), (3, 2), (2, 3), (3, 3)]
  })
}
