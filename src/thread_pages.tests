// Reading a thread a page at a time. excerpts.tests has where an excerpt stands in one.
import keys
import server/scenarios
import ./helpers { agent, customer, with_server }

with scenarios
with Keys, keys.KeyChecks = helpers.test_keys()

test "a thread is read a page at a time" {
  with_server(() => {
    ann = customer("ann")
    ticket = ann.open("One").ticket_id
    _ = ann.ask(ticket, "Two")
    next = ann.get("/tickets/{ticket}/messages?limit=1").text_at("next")
    expect ann.get("/tickets/{ticket}/messages?after={next}").text_at("items.0.body") == "Two"
  })
}

test "a page's next that was handed out before there were excerpts still works" {
  with_server(() => {
    (ann, gil) = (customer("ann"), agent("gil"))
    first = ann.open("One Two")
    _ = ann.ask(1, "Three")

    // This is the `next` after message 1, from when threads were paged by id.
    old_next = "g3x4h6u87GHB2PNBMRuT9rvsAA"
    expect ann.get("/tickets/1/messages?limit=1").text_at("next") == old_next
    expect gil.merge(gil.quote(first, "Two").ticket_id, into: 1) == 200
    expect ann.get("/tickets/1/messages?after={old_next}").text_at("items.0.body") == "Two"
  })
}
