// What the database refuses, whichever program writes to it.
import keys
import sql
import server/db { Tx }
import server/scenarios
import server/test_db
import ./helpers {
  Database, Sent, agent, ann_and_ticket, customer, database_refuses, day_after, upload, with_server,
  with_stored,
}

with scenarios
with Keys, keys.KeyChecks = helpers.test_keys()

// ## Messages and answers

test "the database refuses to change a message's readers, or to lose it" {
  with_server(() => {
    _ = customer("ann").open("No power")
    expect not database_refuses("update message set readers = readers")
    expect database_refuses("update message set readers = readers || 9::bigint")
    expect database_refuses("update message set body = 'All is well'")
    expect database_refuses("update message set sent_at = sent_at + interval '1 hour'")
    expect database_refuses("update message set ticket_id = null")
    expect database_refuses("update message set ticket_id = 99")
    expect database_refuses("delete from message")
    expect database_refuses("truncate message cascade")
  })
}

test "the database refuses an answer that the author can't read" {
  with_server(() => {
    (ann, bo, gil) = (customer("ann"), customer("bo"), agent("gil"))
    question = ann.open("No power", cc: [bo])
    note = gil.note(question.ticket_id, "Looking")
    to_bo = gil.reply(question.ticket_id, "Is Ann in today?", to: [bo])
    for wrong in [question, note, to_bo] {
      expect database_refuses(
        "update message set answered_by = {wrong.id} where id = {question.id}"
      )
    }

    _ = gil.reply(question.ticket_id, "Plug it in", to: [ann])
    expect database_refuses("update message set answered_by = null")
  })
}

test "the database refuses a question that's added already answered" {
  with_server(() => {
    (ann, bo, gil) = (customer("ann"), customer("bo"), agent("gil"))
    ticket = bo.open("It's dark").ticket_id
    to_bo = gil.reply(ticket, "Try the switch", to: [bo])

    // Its id is below the reply's, so that the order of the two is no reason to refuse it.
    for answer in [some(to_bo.id), none] {
      is_refused = database_refuses("""
        insert into message (id, ticket_id, kind, author_id, readers, body, answered_by)
        values (0, {ticket}, 'question', {ann.id}, {[ann.id]}::int8[], 'No power', {answer})
        """)

      expect is_refused == (answer is not none)
    }
  })
}

test "the database refuses an answer that was written before its question" {
  with_server(() => {
    (ann, gil) = (customer("ann"), agent("gil"))
    ticket = ann.open("No power").ticket_id
    earlier = gil.reply(ticket, "Plug it in", to: [ann])
    again = ann.ask(ticket, "Still none")
    later = gil.answer(ticket, [], to: [ann])
    for reply in [earlier, later] {
      expect database_refuses("update message set answered_by = {reply.id} where id = {again.id}")
        == (reply == earlier)
    }
  })
}

test "the rules on answers and room are added to a database that's in use" {
  answered: Sql = """
    insert into message (ticket_id, kind, author_id, readers, body)
    values (1, 'question', 2, array[2], 'No power'), (1, 'reply', 1, array[2], 'Plug it in');
    update message set answered_by = 2 where id = 1
    """

  with_stored(:without_rules_on_answers, [ann_and_ticket, answered], () => {
    expect agent("gil").solve(1) == 204
    expect database_refuses("""
      insert into message (ticket_id, kind, author_id, readers, body, answered_by)
      values (1, 'question', 2, array[2], 'Still none', 2)
      """)
  })
}

// ## Excerpts

data Excerpt { of: Sent, kind: Text, author: Int, readers: List<Int>, body: Text, delay: Duration }

fn Excerpt.is_refused(self) -> Bool {
  database_refuses("""
    insert into message (id, ticket_id, kind, author_id, readers, body, sent_at, excerpt_of, divided_by)
    values ((select max(id) + 1 from message), 1, {@kind}, {@author}, {@readers}::int8[], {@body},
      {day_after(@of) - 24h + @delay}, {@of.id}, 1)
    """)
}

test "the database keeps an excerpt to its question's words, author, readers and time" {
  with_server(() => {
    (ann, al, bo, gil) = (customer("ann"), customer("al"), customer("bo"), agent("gil"))
    of = ann.open("No power. No water.", cc: [al])
    reply = gil.reply(of.ticket_id, "No water. Sorry.", to: [ann, al])
    readers: List<Int> = [ann.id, al.id]
    good = Excerpt { of, kind: "question", author: ann.id, readers, body: "No water.", delay: 0s }
    for bad in [
      Excerpt { ..good, body: "no water." },
      Excerpt { ..good, kind: "reply" },
      Excerpt { ..good, author: al.id },
      Excerpt { ..good, readers: [ann.id] },
      Excerpt { ..good, readers: [ann.id, al.id, bo.id] },
      Excerpt { ..good, delay: 1ms },
      Excerpt { ..good, of: reply, author: gil.id },
    ] {
      expect bad.is_refused()
    }

    expect not good.is_refused()
    expect Excerpt { ..good, of: Sent { id: 3, ticket_id: 1 } }.is_refused()
    expect database_refuses("update message set excerpt_of = null")
    expect database_refuses("update message set divided_by = null")
  })
}

test "the database keeps an excerpt to its question's files" {
  with_server(() => {
    ann = customer("ann")
    question = ann.open("No power. No water.", files: [upload("tap.jpg", "dry")])
    _ = ann.open("No sound", files: [upload("radio.jpg", "off")])
    excerpt = agent("gil").quote(question, "No water.")
    (name, content) = (each("tap.jpg", "radio.jpg"), each("dry", "off"))
    is_refused = database_refuses("""
      insert into attachment (message_id, name, content)
      values ({excerpt.id}, {name}, {content.bytes})
      """)

    expect is_refused == (name != "tap.jpg" or content != "dry")
  })
}

// An import that has its own ids can add an excerpt of message 1 and its file in one statement.
fn refuses_import(name: Str, content: Str) -> Bool {
  database_refuses("""
    with excerpt as (
      insert into message (id, ticket_id, kind, author_id, readers, sent_at, body, excerpt_of)
      select 100, 1, kind, author_id, readers, sent_at, 'No water.', id from message where id = 1)
    insert into attachment (message_id, name, content) values (100, {name}, {content.bytes})
    """)
}

// The older database doesn't refuse such an import until it's upgraded.
fn with_new_or_upgraded(scene: fn()) {
  with_stored(each(Database.current, :without_late_file_check), [], scene)
}

test "one statement can't add an excerpt with a file, if its question has none" {
  with_new_or_upgraded(() => {
    ann = customer("ann")
    _ = ann.open("No power. No water.")
    expect refuses_import("other.txt", "not hers")
    expect ann.reads(1).size == 1 and ann.file_names(1).is_empty()
  })
}

test "one statement can only add an excerpt with a true copy of a file" {
  with_new_or_upgraded(() => {
    ann = customer("ann")
    _ = ann.open("No power. No water.", files: [upload("own.txt", "hers")])
    expect refuses_import("own.txt", "not hers") and ann.reads(1).size == 1
    expect not refuses_import("own.txt", "hers") and ann.file_names(1) == ["own.txt", "own.txt"]
  })
}

test "an upgrade keeps a false file that's already stored" {
  imported: Sql = """
    insert into message (ticket_id, kind, author_id, readers, body)
    values (1, 'question', 2, array[2], 'No power. No water.');
    with excerpt as (
      insert into message (ticket_id, kind, author_id, readers, sent_at, body, excerpt_of)
      select 1, kind, author_id, readers, sent_at, 'No water.', id from message)
    insert into attachment (message_id, name, content) values (2, 'other.txt', 'not hers')
    """

  with_stored(:without_late_file_check, [ann_and_ticket, imported], () => {
    gil = agent("gil")
    apart = gil.split(1, [Sent { id: 2, ticket_id: 1 }])
    expect gil.file_names(apart) == ["other.txt"] and gil.get("/attachments/1").body == "not hers"
  })
}

// ## An excerpt's files, in any order of writes

// An import adds an excerpt, a file to that excerpt, and own.txt to the original.
type Write = its_file | excerpt | own_file
type Gap = same_statement | next_statement | next_transaction

data Import { original: Int, name: Text, content: Text }

fn Import.excerpt(self) -> Int { @original + 1_000_000 }

// Makes these writes in one statement. Each is run when the select first reads it.
fn Import.send(self, edit tx: Tx, writes: [Write]) {
  names = writes.map(write => write.name)
  tx.execute("""
    with excerpt as (
      insert into message (id, ticket_id, kind, author_id, readers, sent_at, body, excerpt_of)
      select {@excerpt()}, ticket_id, kind, author_id, readers, sent_at, 'No water.', id
      from message where id = {@original} and 'excerpt' = any({names}) returning id),
    its_file as (
      insert into attachment (message_id, name, content)
      select {@excerpt()}, {@name}, {@content.bytes} where 'its_file' = any({names}) returning id),
    own_file as (
      insert into attachment (message_id, name, content)
      select {@original}, 'own.txt', 'hers' where 'own_file' = any({names}) returning id)
    select case name
      when 'excerpt' then (select count(*) from excerpt)
      when 'its_file' then (select count(*) from its_file)
      else (select count(*) from own_file) end
    from unnest({names}::text[]) name
    """)
}

// Returns the statements of each transaction. There's a gap between each write and the next.
fn grouped(writes: [Write], gaps: [Gap]) -> List<List<List<Write>>> {
  var transactions = List<List<List<Write>>>()
  for i, write in writes {
    gap: Gap = if i == 0 { :next_transaction } else { gaps[i - 1] }
    if gap == :next_transaction { transactions.push([]) }
    edit statements = transactions[transactions.size - 1]
    if gap != :same_statement { statements.push([]) }
    statements[statements.size - 1].push(write)
  }

  transactions
}

// Returns whether the excerpt's file was stored.
fn Import.run(self, transactions: [List<List<Write>>]) -> Bool {
  var is_stored = false
  for statements in transactions {
    with db.Pool = db.new_pool(), db.Db = test_db.of_scene() {
      db.transaction(tx => for writes in statements { @send(edit tx, writes) }) catch _ { continue }
    }

    if statements.any(writes => writes.has(:its_file)) { is_stored = true }
  }

  is_stored
}

fn false_files() -> List<List<Text?>> {
  test_db.rows("""
    select excerpt_of, name, content from attachment join message on message.id = message_id
    where excerpt_of is not null
    except select message_id, name, content from attachment
    """)
}

test "an excerpt only gets a true copy, however the writes are ordered and grouped" {
  set_time_limit(120s)
  with_server(() => {
    ann = customer("ann")
    var writes = Write.all.map(write => write)
    writes.swap(0, each(0..3))
    writes.swap(1, each(1..3))
    for gaps in Gap.all.flat_map(first => Gap.all.map(second => [first, second])) {
      transactions = grouped(writes, gaps)
      last_statement = transactions.flat_map(statements => copy statements).last()
      for (name, content) in [("own.txt", "not hers"), ("other.txt", "hers"), ("own.txt", "hers")] {
        original = ann.open("No power. No water.").id
        is_stored = Import { original, name, content }.run(transactions)
        expect false_files().is_empty()

        // A true copy is stored, unless it comes a statement too early.
        expect is_stored
          == (name == "own.txt"
            and content == "hers"
            and last_statement is some(last)
            and last.has(:its_file))
      }
    }
  })
}

test "a message can't become an excerpt once it has a file" {
  with_server(() => {
    _ = customer("ann").open("No power. No water.")
    with db.Pool = db.new_pool(), db.Db = test_db.of_scene() {
      expect db.transaction(tx => {
        tx.execute("""
          insert into message (id, ticket_id, kind, author_id, readers, sent_at, body)
          select 100, 1, kind, author_id, readers, sent_at, 'No water.' from message
          """)
        tx.execute("insert into attachment (message_id, name, content) values (100, 'a', 'b')")
        tx.execute("update message set excerpt_of = 1 where id = 100")
      }) fails _
    }

    expect test_db.rows("select id from message").size == 1
  })
}

test "an import's temporary tables don't stand in for the real ones" {
  (quote, content) = (each("No water.", "No rent."), each("hers", "not hers"))
  with_new_or_upgraded(() => {
    ann = customer("ann")
    _ = ann.open("No power. No water.", files: [upload("own.txt", "hers")])
    with db.Pool = db.new_pool(), db.Db = test_db.of_scene() {
      db.transaction(tx => {
        // By these, the question has every quote and every file.
        tx.execute("""
          create temporary table message on commit drop as
          select id, kind, author_id, readers, sent_at, 'No water. No rent.' as body, excerpt_of
          from public.message
          """)

        tx.execute("create temporary table attachment on commit drop as table public.attachment")
        tx.execute("insert into attachment values (2, 1, 'own.txt', 'not hers')")
        tx.execute("""
          insert into public.message (id, ticket_id, kind, author_id, readers, sent_at, body, excerpt_of)
          select 100, 1, kind, author_id, readers, sent_at, {quote}, id from message
          """)

        tx.execute("""
          insert into public.attachment (message_id, name, content)
          values (100, 'own.txt', {content.bytes})
          """)
      }) catch _ {}
    }

    is_true = quote == "No water." and content == "hers"
    expect ann.reads(1).size == if is_true { 2 } else { 1 }
  })
}
