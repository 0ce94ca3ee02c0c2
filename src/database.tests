// What the database refuses of an excerpt, whichever program writes it.
import keys
import sql
import server/db { Schema }
import server/scenarios
import server/test_db
import ./helpers {
  Sent, agent, customer, database_refuses, day_after, sent, with_file, with_server,
}
import ./main

with scenarios
with Keys, keys.KeyChecks = helpers.test_keys()

data Excerpt { of: Sent, kind: Text, author: Int, readers: List<Int>, body: Text, delay: Duration }

fn Excerpt.is_refused(self) -> Bool {
  database_refuses("""
    insert into message (id, ticket_id, kind, author_id, readers, body, sent_at, excerpt_of, divided_by)
    values ((select max(id) + 1 from message), 1, {@kind}, {@author}, {@readers}::int8[], {@body},
      {day_after(@of) - 24h + @delay}, {@of.id}, 1)
    """)
}

test "the database keeps an excerpt to its question's words, author, readers and time" {
  with_server(() => {
    (ann, al, bo, gil) = (customer("ann"), customer("al"), customer("bo"), agent("gil"))
    of = ann.open("No power. No water.", cc: [al])
    reply = gil.reply(of.ticket_id, "No water. Sorry.", to: [ann, al])
    readers: List<Int> = [ann.id, al.id]
    good = Excerpt { of, kind: "question", author: ann.id, readers, body: "No water.", delay: 0s }
    for bad in [
      Excerpt { ..good, body: "no water." },
      Excerpt { ..good, kind: "reply" },
      Excerpt { ..good, author: al.id },
      Excerpt { ..good, readers: [ann.id] },
      Excerpt { ..good, readers: [ann.id, al.id, bo.id] },
      Excerpt { ..good, delay: 1ms },
      Excerpt { ..good, of: reply, author: gil.id },
    ] {
      expect bad.is_refused()
    }

    expect not good.is_refused()
    expect Excerpt { ..good, of: Sent { id: 3, ticket_id: 1 } }.is_refused()
    expect database_refuses("update message set excerpt_of = null")
    expect database_refuses("update message set divided_by = null")
  })
}

test "the database keeps an excerpt to its question's files" {
  with_server(() => {
    ann = customer("ann")
    question = sent(ann.post("/tickets", with_file("No power. No water.", "tap.jpg", "dry")))
    _ = sent(ann.post("/tickets", with_file("No sound", "radio.jpg", "off")))
    excerpt = agent("gil").quote(question, "No water.")
    (name, content) = (each("tap.jpg", "radio.jpg"), each("dry", "off"))
    is_refused = database_refuses("""
      insert into attachment (message_id, name, content)
      values ({excerpt.id}, {name}, {content.bytes})
      """)

    expect is_refused == (name != "tap.jpg" or content != "dry")
  })
}

// An import that has its own ids can add an excerpt of message 1 and its file in one statement.
fn refuses_import(name: Str, content: Str) -> Bool {
  database_refuses("""
    with excerpt as (
      insert into message (id, ticket_id, kind, author_id, readers, sent_at, body, excerpt_of)
      select 100, 1, kind, author_id, readers, sent_at, 'No water.', id from message where id = 1)
    insert into attachment (message_id, name, content) values (100, {name}, {content.bytes})
    """)
}

// A database that has run just this many migrations doesn't refuse such an import.
const before_rule = 33

fn with_new_or_upgraded(scene: fn()) {
  steps = Migrations.steps
  test_db.run(main.main, steps[..each(steps.size, before_rule)], scene)
}

test "one statement can't add an excerpt with a file, if its question has none" {
  with_new_or_upgraded(() => {
    ann = customer("ann")
    _ = ann.open("No power. No water.")
    expect refuses_import("other.txt", "not hers")
    expect ann.reads(1).size == 1 and ann.file_names(1).is_empty()
  })
}

test "one statement can only add an excerpt with a true copy of a file" {
  with_new_or_upgraded(() => {
    ann = customer("ann")
    _ = sent(ann.post("/tickets", with_file("No power. No water.", "own.txt", "hers")))
    expect refuses_import("own.txt", "not hers") and ann.reads(1).size == 1
    expect not refuses_import("own.txt", "hers") and ann.file_names(1) == ["own.txt", "own.txt"]
  })
}

test "an upgrade keeps a false file that's already stored" {
  imported: Sql = """
    insert into account (name, role) values ('ann', 'customer');
    insert into ticket values (default);
    insert into message (ticket_id, kind, author_id, readers, body)
    values (1, 'question', 2, array[2], 'No power. No water.');
    with excerpt as (
      insert into message (ticket_id, kind, author_id, readers, sent_at, body, excerpt_of)
      select 1, kind, author_id, readers, sent_at, 'No water.', id from message)
    insert into attachment (message_id, name, content) values (2, 'other.txt', 'not hers')
    """

  test_db.run(main.main, Migrations.steps[..before_rule], inserts: [imported], () => {
    gil = agent("gil")
    apart = gil.split(1, [Sent { id: 2, ticket_id: 1 }])
    expect gil.file_names(apart) == ["other.txt"] and gil.get("/attachments/1").body == "not hers"
  })
}
