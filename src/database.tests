// What the database refuses of an excerpt, whichever program writes it.
import keys
import server/scenarios
import ./helpers {
  Sent, agent, customer, database_refuses, day_after, sent, with_file, with_server,
}

with scenarios
with Keys, keys.KeyChecks = helpers.test_keys()

data Excerpt { of: Sent, kind: Text, author: Int, readers: List<Int>, body: Text, delay: Duration }

fn Excerpt.is_refused(self) -> Bool {
  database_refuses("""
    insert into message (id, ticket_id, kind, author_id, readers, body, sent_at, excerpt_of, divided_by)
    values ((select max(id) + 1 from message), 1, {@kind}, {@author}, {@readers}::int8[], {@body},
      {day_after(@of) - 24h + @delay}, {@of.id}, 1)
    """)
}

test "the database keeps an excerpt to its question's words, author, readers and time" {
  with_server(() => {
    (ann, al, bo, gil) = (customer("ann"), customer("al"), customer("bo"), agent("gil"))
    of = ann.open("No power. No water.", cc: [al])
    reply = gil.reply(of.ticket_id, "No water. Sorry.", to: [ann, al])
    readers: List<Int> = [ann.id, al.id]
    good = Excerpt { of, kind: "question", author: ann.id, readers, body: "No water.", delay: 0s }
    for bad in [
      Excerpt { ..good, body: "no water." },
      Excerpt { ..good, kind: "reply" },
      Excerpt { ..good, author: al.id },
      Excerpt { ..good, readers: [ann.id] },
      Excerpt { ..good, readers: [ann.id, al.id, bo.id] },
      Excerpt { ..good, delay: 1ms },
      Excerpt { ..good, of: reply, author: gil.id },
    ] {
      expect bad.is_refused()
    }

    expect not good.is_refused()
    expect Excerpt { ..good, of: Sent { id: 3, ticket_id: 1 } }.is_refused()
    expect database_refuses("update message set excerpt_of = null")
    expect database_refuses("update message set divided_by = null")
  })
}

test "the database keeps an excerpt to its question's files" {
  with_server(() => {
    ann = customer("ann")
    question = sent(ann.post("/tickets", with_file("No power. No water.", "tap.jpg", "dry")))
    _ = sent(ann.post("/tickets", with_file("No sound", "radio.jpg", "off")))
    excerpt = agent("gil").quote(question, "No water.")
    (name, content) = (each("tap.jpg", "radio.jpg"), each("dry", "off"))
    is_refused = database_refuses("""
      insert into attachment (message_id, name, content)
      values ({excerpt.id}, {name}, {content.bytes})
      """)

    expect is_refused == (name != "tap.jpg" or content != "dry")
  })
}
