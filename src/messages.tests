// Who may write a question, a note or a reply, and who then reads it.
import keys
import server/scenarios { anonymous }
import server/test_db
import ./helpers { agent, customer, refused, refused_field, replying, saying, upload, with_server }

with scenarios
with Keys, keys.KeyChecks = helpers.test_keys()

// ## Questions

test "a question is read by its author, those copied in and staff" {
  with_server(() => {
    (ann, bo, cy, gil) = (customer("ann"), customer("bo"), customer("cy"), agent("gil"))
    ticket = ann.open("No power", cc: [bo, bo]).ticket_id
    for person in [ann, bo, gil] { expect person.reads(ticket) == ["No power"] }
    expect bo.get("/tickets/{ticket}/messages").json_at("items.0.readers") == "[2,3]"
    expect cy.get("/tickets/{ticket}/messages").status() == 404
    expect anonymous().get("/tickets/{ticket}/messages").status() == 401
  })
}

test "a question needs a customer, some words and a cc of customers" {
  with_server(() => {
    (ann, gil) = (customer("ann"), agent("gil"))
    expect gil.post("/tickets", saying("Hello")).status() == 403
    for body in ["", " \n", "a\0b", "a".repeat(65_537)] {
      expect ann.post("/tickets", saying(body)).status() == 400
    }

    expect ann.post("/tickets", saying("Hello", cc: [gil])).status() == 400
    expect ann.post("/tickets", `{"body":"Hello","cc":[99]}`).status() == 400
    expect test_db.rows("select id from ticket").is_empty()
  })
}

test "a question with 11 files, 101 ids in cc or bad base64 opens no ticket" {
  with_server(() => {
    ann = customer("ann")
    for (question, field) in [
      (saying("No power", files: List.filled(11, upload("a.txt"))), "attachments"),
      (saying("No power", cc: List.filled(101, ann)), "cc"),
      (
        `{"body":"No power","attachments":[{"name":"a.txt","content":"!!!"}]}`,
        "attachments[0].content",
      ),
    ] {
      expect refused_field(ann.post("/tickets", question)) == field
    }

    expect test_db.rows("select id from ticket").is_empty()
    expect ann.post("/tickets", saying("No power", cc: List.filled(100, ann))).status() == 201
  })
}

test "someone who is copied in later sees the ticket only from there on" {
  with_server(() => {
    (ann, bo, gil) = (customer("ann"), customer("bo"), agent("gil"))
    ticket = ann.open("\n My salary is wrong\r\nIt should be more.").ticket_id
    expect bo.get("/tickets/{ticket}").status() == 404
    expect bo.post("/tickets/{ticket}/messages", saying("Let me in")).status() == 404

    _ = ann.ask(ticket, "Bo has the form", cc: [bo])
    _ = bo.ask(ticket, "I lost it")
    expect bo.reads(ticket) == ["Bo has the form", "I lost it"]
    expect ann.reads(ticket).size == 2
    expect bo.sees(ticket, "subject") == `"Bo has the form"`
    expect gil.sees(ticket, "subject") == `"My salary is wrong"`
    expect gil.sees(ticket, "participants") == "[2,3]"
  })
}

// ## Notes and replies

test "only staff write and read notes" {
  with_server(() => {
    (ann, gil) = (customer("ann"), agent("gil"))
    ticket = ann.open("No power").ticket_id
    _ = gil.note(ticket, "Is it plugged in?")
    expect ann.reads(ticket) == ["No power"]
    expect gil.reads(ticket) == ["No power", "Is it plugged in?"]
    expect ann.post("/tickets/{ticket}/notes", saying("Hello")).status() == 403
    expect gil.post("/tickets/99/notes", saying("Hello")).status() == 404
  })
}

test "a reply has to name participants, and their own questions in this ticket" {
  with_server(() => {
    (ann, bo, cy, gil) = (customer("ann"), customer("bo"), customer("cy"), agent("gil"))
    (first, other) = (ann.open("No power", cc: [bo]), ann.open("No sound"))
    replies = "/tickets/{first.ticket_id}/replies"
    expect ann.post(replies, replying("Fixed", [ann], [])).status() == 403
    expect gil.post(replies, `{"body":"Fixed","answers":[]}`).status() == 400
    expect gil.post(replies, replying("Fixed", [], [])).status() == 400
    expect refused(gil.post(replies, replying("Fixed", [cy], []))) == "409 not_a_participant"
    expect gil.post(replies, replying("Fixed", [ann, cy], [])).status() == 409
    expect gil.post(replies, replying("Fixed", [bo], [first])).status() == 409
    expect gil.post(replies, replying("Fixed", [ann], [other])).status() == 409
    expect gil.reads(first.ticket_id) == ["No power"]
  })
}

test "a split or a reply can't name more than 1,000 messages" {
  with_server(() => {
    (ann, gil) = (customer("ann"), agent("gil"))
    first = ann.open("One")
    _ = ann.ask(first.ticket_id, "Two")
    too_many = List.filled(1001, first)
    expect gil.try_split(first.ticket_id, too_many).status() == 400
    expect gil.post("/tickets/{first.ticket_id}/replies", replying("Fixed", [ann], too_many))
        .status()
      == 400
  })
}
