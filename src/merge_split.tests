// Merging and splitting tickets, and where their old links lead afterwards.
import keys
import tasks
import server/scenarios { move_clock }
import server/test_db
import ./helpers { Person, agent, customer, day_after, refused, replying, saying, with_server }

with scenarios
with Keys, keys.KeyChecks = helpers.test_keys()

// ## Merging

test "after a merge, staff see one thread and each customer only their own" {
  with_server(() => {
    (ann, bo, gil) = (customer("ann"), customer("bo"), agent("gil"))
    (anns, bos) = (ann.open("No power").ticket_id, bo.open("It's dark").ticket_id)
    _ = gil.reply(anns, "Plug it in", to: [ann])
    anns_view = ann.get("/tickets/{anns}").body
    expect ann.merge(bos, into: anns) == 403
    expect gil.merge(bos, into: anns) == 200

    expect gil.reads(anns) == ["No power", "It's dark", "Plug it in"]
    expect gil.sees(anns, "participants") == "[2,3]" and gil.lists() == [anns]
    expect ann.get("/tickets/{anns}").body == anns_view
    expect bo.sees(anns, "subject") == `"It's dark"` and bo.sees(anns, "participants") == "[3]"

    _ = ann.ask(anns, "My door code is 1234")
    _ = gil.reply(anns, "The power is back", to: [ann, bo])
    expect bo.reads(anns) == ["It's dark", "The power is back"]
    expect bo.sees(anns, "participants") == "[3]"
  })
}

test "a merge keeps the older deadline, though the other ticket has a later reply" {
  with_server(() => {
    (ann, gil) = (customer("ann"), agent("gil"))
    old_question = ann.open("No power")
    move_clock(5h)
    newer = ann.open("No sound").ticket_id
    _ = gil.reply(newer, "Turn it up", to: [ann])
    if each(false, true) { _ = ann.ask(newer, "Still none") } else { _ = gil.solve(newer) }

    (source, target) = each((old_question.ticket_id, newer), (newer, old_question.ticket_id))
    expect gil.merge(source, into: target) == 200
    expect gil.deadline(target) == day_after(old_question) and gil.status(target) == "open"
  })
}

test "a merge needs two tickets" {
  with_server(() => {
    (ticket, gil) = (customer("ann").open("No power").ticket_id, agent("gil"))
    expect refused(gil.post("/tickets/{ticket}/merge", "\{\"into\":{ticket}}")) == "400 same_ticket"
    expect gil.merge(ticket, into: 99) == 404 and gil.merge(99, into: ticket) == 404
    expect gil.reads(ticket) == ["No power"]
  })
}

test "when two agents merge two tickets into each other at once, only one does" {
  with_server(() => {
    (ann, agents) = (customer("ann"), [agent("gil"), agent("hal")])
    pair = [ann.open("One").ticket_id, ann.open("Two").ticket_id]
    statuses =
      simulate(only: [], () => tasks.map_index(2, i => agents[i].merge(pair[i], into: pair[1 - i])))
    expect statuses.sorted() == [200, 409]
    survivor = if statuses[0] == 200 { pair[1] } else { pair[0] }
    expect ann.lists() == [survivor] and ann.reads(survivor) == ["One", "Two"]
  })
}

// ## Splitting

test "each part of a split has its own participants, status and deadline" {
  with_server(() => {
    (ann, bo, gil) = (customer("ann"), customer("bo"), agent("gil"))
    ticket = ann.open("No power").ticket_id
    _ = gil.reply(ticket, "Plug it in", to: [ann])
    question = ann.ask(ticket, "Our bill is wrong", cc: [bo])
    note = gil.note(ticket, "They're right")
    move_clock(5h)
    expect ann.try_split(ticket, [question]).status() == 403

    billing = gil.split(ticket, [note, question, question])
    expect gil.reads(billing) == ["Our bill is wrong", "They're right"]
    expect gil.sees(billing, "subject") == `"Our bill is wrong"`
    expect gil.sees(billing, "participants") == "[2,3]" and gil.status(billing) == "open"
    expect gil.deadline(billing) == day_after(question)
    expect bo.reads(billing) == ["Our bill is wrong"] and bo.lists() == [billing]

    expect gil.reads(ticket) == ["No power", "Plug it in"]
    expect gil.sees(ticket, "participants") == "[2]" and gil.status(ticket) == "pending"
    expect gil.deadline(ticket) is none
  })
}

test "a question stays answered when it's parted from its reply" {
  with_server(() => {
    (ann, gil) = (customer("ann"), agent("gil"))
    question = ann.open("No power")
    _ = gil.reply(question.ticket_id, "Plug it in", to: [ann])
    expect gil.status(gil.split(question.ticket_id, [question])) == "pending"
  })
}

test "a ticket that has only notes is hidden from customers" {
  with_server(() => {
    (ann, gil) = (customer("ann"), agent("gil"))
    ticket = ann.open("No power").ticket_id
    notes = gil.split(ticket, [gil.note(ticket, "Order more fuses")])
    expect ann.get("/tickets/{notes}").status() == 404 and ann.lists() == [ticket]
    expect gil.status(notes) == "pending" and gil.sees(notes, "participants") == "[]"
  })
}

test "a split takes some of the ticket's own messages, and leaves some" {
  with_server(() => {
    (ann, gil) = (customer("ann"), agent("gil"))
    (first, elsewhere) = (ann.open("One"), ann.open("Other"))
    ticket = first.ticket_id
    second = ann.ask(ticket, "Two")
    expect refused(gil.try_split(ticket, [])) == "400 nothing_chosen"
    expect gil.try_split(ticket, [second, elsewhere]).contains("not_in_ticket")
    expect gil.try_split(ticket, [first, second]).contains("nothing_left")
    expect gil.reads(ticket) == ["One", "Two"] and test_db.rows("select id from ticket").size == 2
  })
}

test "when two agents split off different halves at once, the ticket isn't left empty" {
  with_server(() => {
    (ann, agents) = (customer("ann"), [agent("gil"), agent("hal")])
    first = ann.open("One")
    halves = [first, ann.ask(first.ticket_id, "Two")]
    statuses = simulate(
      only: [],
      () => tasks.map_index(2, i => agents[i].try_split(first.ticket_id, [halves[i]]).status()),
    )
    expect statuses.sorted() == [201, 409]
    expect ann.lists().flat_map(ticket => ann.reads(ticket)).sorted() == ["One", "Two"]
  })
}

// ## Old links

fn Person.lands_on(self, ticket: Int) -> Int { @get("/tickets/{ticket}").int_at("id") }

test "an old link follows its reader's messages through merges and splits" {
  with_server(() => {
    (ann, bo, cy, gil) = (customer("ann"), customer("bo"), customer("cy"), agent("gil"))
    (anns, bos, cys) = (ann.open("One"), bo.open("Two"), cy.open("Three"))
    expect gil.merge(anns.ticket_id, into: bos.ticket_id) == 200
    expect gil.merge(bos.ticket_id, into: cys.ticket_id) == 200
    for person in [ann, gil] { expect person.lands_on(anns.ticket_id) == cys.ticket_id }
    for person in [bo, cy] {
      expect person.get("/tickets/{anns.ticket_id}").status() == 404
    }

    apart = gil.split(cys.ticket_id, [anns])
    for link in [anns, bos, cys] { expect ann.lands_on(link.ticket_id) == apart }
    expect ann.ask(anns.ticket_id, "Any news?").ticket_id == apart
    expect ann.reads(anns.ticket_id) == ["One", "Any news?"]
    expect bo.lands_on(bos.ticket_id) == cys.ticket_id
  })
}

test "staff can't change a ticket that's been merged away" {
  with_server(() => {
    (ann, gil) = (customer("ann"), agent("gil"))
    (first, target) = (ann.open("One"), ann.open("Two").ticket_id)
    gone = first.ticket_id
    _ = gil.split(gone, [ann.ask(gone, "Three")])
    expect gil.merge(gone, into: target) == 200 and gil.lands_on(gone) == target

    expect gil.merge(gone, into: target) == 409 and gil.merge(target, into: gone) == 409
    expect gil.solve(gone) == 409 and gil.try_split(gone, [first]).status() == 409
    expect gil.post("/tickets/{gone}/notes", saying("Hm")).status() == 409
    expect gil.post("/tickets/{gone}/replies", replying("Hi", [ann], [])).contains(`"merged"`)
  })
}

test "a question that's sent during a merge ends up in the merged ticket" {
  with_server(() => {
    (ann, gil) = (customer("ann"), agent("gil"))
    (source, target) = (ann.open("One").ticket_id, ann.open("Two").ticket_id)
    (_, status) = simulate(
      only: [],
      () => tasks.all(() => ann.ask(source, "Three"), () => gil.merge(source, into: target)),
    )
    expect status == 200
    expect gil.lists() == [target] and gil.reads(target) == ["One", "Two", "Three"]
  })
}
