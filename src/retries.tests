// Writes that are sent again with the same Idempotency-Key.
import keys
import server/scenarios { becomes_true, move_clock }
import server/test_db
import ./helpers {
  add_person, agent, customer, quoting, refused, saying, sent, with_server, with_token,
}

with scenarios
with Keys, keys.KeyChecks = helpers.test_keys()

test "a retry doesn't open a second ticket, even if a reply is lost" {
  with_server(() => {
    ann = customer("ann").with_key("k")
    _ = simulate(only: [:lost_reply], () => ann.post("/tickets", saying("No power")))
    expect ann.post("/tickets", saying("No power")).status() == 201
    expect test_db.rows("select id from message").size == 1
  })
}

test "a key lasts 24 hours, and a later repeat is a new write" {
  with_server(() => {
    ann = customer("ann").with_key("k")
    for (delay, ticket) in [(0s, 1), (23h + 59m, 1), (2m, 2)] {
      move_clock(delay)
      expect sent(ann.post("/tickets", saying("No power"))).ticket_id == ticket
    }
  })
}

test "a key is its sender's own, and is for one request" {
  with_server(() => {
    (ann, bo) = (customer("ann").with_key("k"), customer("bo", none).with_key("k"))
    (anns, bos) = (ann.open("No power").ticket_id, bo.open("No power").ticket_id)
    expect anns != bos and ann.lists() == [anns] and bo.lists() == [bos]
    expect refused(ann.post("/tickets", saying("No water"))) == "409 key_reused"
    expect test_db.rows("select id from ticket").size == 2
  })
}

test "asking for a token again gives a new one, even with the same key" {
  with_server(() => {
    (bo, sue) = (customer("bo"), add_person("sue", "supervisor").with_key("k"))
    path = "/accounts/{bo.id}/token"
    (first, second) = (sue.post(path, ""), sue.post(path, ""))
    expect first.status() == 201 and second.status() == 201
    expect first.text_at("token") != second.text_at("token")
    expect with_token("bo", first.text_at("token")).get("/tickets").status() == 401
    expect with_token("bo", second.text_at("token")).get("/tickets").status() == 200
  })
}

test "a retry doesn't split twice, even after a crash" {
  set_time_limit(120s)
  with_server(() => {
    (ann, gil) = (customer("ann"), agent("gil"))
    ticket = ann.open("One").ticket_id
    chosen = [ann.ask(ticket, "Two"), ann.ask(ticket, "Three")]
    retrying = gil.with_key("k")
    _ = simulate(() => retrying.try_split(ticket, chosen))
    expect becomes_true(2m, () => retrying.try_split(ticket, chosen).end is :status(201))
    expect ann.lists().map(each_ticket => ann.reads(each_ticket)) == [["Two", "Three"], ["One"]]
  })
}

test "a retry doesn't divide twice, even after a crash" {
  set_time_limit(120s)
  with_server(() => {
    (ann, gil) = (customer("ann"), agent("gil").with_key("k"))
    (question, parts) = (ann.open("One Two Three"), quoting(["Two", "Three"]))
    ticket = question.ticket_id
    _ = simulate(() => gil.try_divide(ticket, question, parts))
    expect becomes_true(2m, () => gil.try_divide(ticket, question, parts).end is :status(201))
    expect ann.lists().flat_map(listed => ann.reads(listed)) == ["Three", "Two", "One Two Three"]
  })
}
