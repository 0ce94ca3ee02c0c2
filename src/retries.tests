// Writes that are sent again with the same Idempotency-Key.
import keys
import server/scenarios { becomes_true, move_clock }
import server/test_db
import ./helpers { agent, customer, quoting, saying, sent, with_server }

with scenarios
with Keys, keys.KeyChecks = helpers.test_keys()

test "a retry doesn't open a second ticket, even if a reply is lost" {
  with_server(() => {
    ann = customer("ann").with_key("k")
    _ = simulate(only: [:lost_reply], () => ann.post("/tickets", saying("No power")))
    expect ann.post("/tickets", saying("No power")).status() == 201
    expect test_db.rows("select id from message").size == 1
  })
}

test "a key lasts 24 hours, and a later repeat is a new write" {
  with_server(() => {
    ann = customer("ann").with_key("k")
    for (delay, ticket) in [(0s, 1), (23h + 59m, 1), (2m, 2)] {
      move_clock(delay)
      expect sent(ann.post("/tickets", saying("No power"))).ticket_id == ticket
    }
  })
}

test "a retry doesn't split twice, even after a crash" {
  set_time_limit(120s)
  with_server(() => {
    (ann, gil) = (customer("ann"), agent("gil"))
    ticket = ann.open("One").ticket_id
    chosen = [ann.ask(ticket, "Two"), ann.ask(ticket, "Three")]
    retrying = gil.with_key("k")
    _ = simulate(() => retrying.try_split(ticket, chosen))
    expect becomes_true(2m, () => retrying.try_split(ticket, chosen).end is :status(201))
    expect ann.lists().map(each_ticket => ann.reads(each_ticket)) == [["Two", "Three"], ["One"]]
  })
}

test "a retry doesn't divide twice, even after a crash" {
  set_time_limit(120s)
  with_server(() => {
    (ann, gil) = (customer("ann"), agent("gil").with_key("k"))
    (question, parts) = (ann.open("One Two Three"), quoting(["Two", "Three"]))
    ticket = question.ticket_id
    _ = simulate(() => gil.try_divide(ticket, question, parts))
    expect becomes_true(2m, () => gil.try_divide(ticket, question, parts).end is :status(201))
    expect ann.lists().flat_map(listed => ann.reads(listed)) == ["Three", "Two", "One Two Three"]
  })
}
