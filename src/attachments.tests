// Who can download a file, what it may be called, and how many a ticket shows.
import json
import keys
import server/scenarios
import server/test_db
import ./helpers {
  Part, Person, admin, agent, customer, database_refuses, every_item, excerpts_in, refused_field,
  replying, saying, sent, upload, with_server,
}

with scenarios
with Keys, keys.KeyChecks = helpers.test_keys()

// ## Downloading

test "a file moves with its message, and keeps its readers" {
  with_server(() => {
    (ann, bo, gil) = (customer("ann"), customer("bo"), agent("gil"))
    photo: List<u8> = [0, 255, 13, 10]
    anns = ann.open("Look", files: [upload("fuse.jpg", photo)])
    ticket = bo.open("It's dark").ticket_id
    _ = gil.note(ticket, "Logs", files: [upload("logs.txt", "secret")])
    expect gil.merge(anns.ticket_id, into: ticket) == 200

    expect gil.file_names(ticket) == ["fuse.jpg", "logs.txt"]
    expect ann.file_names(ticket) == ["fuse.jpg"] and bo.file_names(ticket).is_empty()
    expect ann.get("/tickets/{ticket}/messages").json_at("items.0.attachments")
      == `[{"id":1,"message_id":1,"name":"fuse.jpg","size":4}]`
    for person in [ann, gil] { expect person.get("/attachments/1").bytes() == photo }
    expect bo.get("/attachments/1").status() == 404
    for person in [ann, bo] { expect person.get("/attachments/2").status() == 404 }

    apart = gil.split(ticket, [anns])
    expect gil.file_names(apart) == ["fuse.jpg"] and gil.file_names(ticket) == ["logs.txt"]
    expect database_refuses("update attachment set message_id = {anns.id}")
    expect database_refuses("delete from attachment")
  })
}

test "a file is only ever a download, whatever it's called" {
  with_server(() => {
    ann = customer("ann")
    _ = ann.open("Look", files: [upload("../a\r\nx-evil: 1\".html", "<script>")])
    file = ann.get("/attachments/1")
    expect file.header("content-type") == "application/octet-stream"
    expect file.header("content-disposition").starts_with("attachment")
    expect not file.header_text.contains("\nx-evil")
  })
}

test "a file may be empty" {
  with_server(() => {
    ann = customer("ann")
    ticket = ann.open("Look", files: [upload("empty.txt", "")]).ticket_id
    expect ann.sees(ticket, "attachments")
      == `[{"id":1,"message_id":1,"name":"empty.txt","size":0}]`
    download = ann.get("/attachments/1")
    expect download.status() == 200 and download.bytes().is_empty()
  })
}

// ## Names

data Carrying is Json { attachments: List<Attachment> }

// The files on every page of a ticket's thread.
fn Person.finds_files(self, ticket: Int) -> List<Attachment> {
  thread = every_item<Carrying>(@client, "/tickets/{ticket}/messages")
  thread.flat_map(message => message.attachments)
}

// The name that their browser would save it under, if that isn't ASCII.
fn Person.saves_as(self, file: Attachment) -> Text? {
  header = @get("/attachments/{file.id}").header("content-disposition")
  encoded = try header.cut_text("filename*=UTF-8''").1
  encoded.percent_decode()
}

test "a file's name may have 255 characters, however many bytes they take" {
  with_server(() => {
    (ann, gil) = (customer("ann"), agent("gil"))
    names: List<Text> = ["請".repeat(90) + ".pdf", "🌊".repeat(255)]
    files = names.map(name => upload(name))
    question = ann.open("No power. No water.", files: files)
    parts = [Part { quote: "No water.", attachments: [1, 2] }]
    excerpt = excerpts_in(gil.try_divide(question.ticket_id, question, parts))[0]
    for ticket in [question.ticket_id, excerpt.ticket_id] {
      expect ann.file_names(ticket) == names
      expect ann.finds_files(ticket).map(file => file.name) == names
      expect ann.finds_files(ticket).filter_map(file => ann.saves_as(file)) == names
    }

    _ = gil.note(1, "Hm", files)
    _ = sent(gil.post("/tickets/1/replies", replying("Here you are", [ann], [question], files)))
    expect gil.file_names(1) == names + names + names
  })
}

test "a question whose file has no name, or one of 256 characters, opens no ticket" {
  with_server(() => {
    ann = customer("ann")
    for name in ["請".repeat(256), "a".repeat(256), ""] {
      refusal = ann.post("/tickets", saying("No power", files: [upload(name)]))
      expect refused_field(refusal) == "attachments[0].name"
    }

    expect test_db.rows("select id from ticket").is_empty()
  })
}

// A name in which two characters take turns.
data Spelling { bytes_per_char: (Width, Width), length: Length }
type Width = Int where 1 <= it <= 4
type Length = Int where 0 <= it <= 300

fn Spelling.text(self) -> Text {
  letters = [@bytes_per_char.0, @bytes_per_char.1].map(width => ["a", "é", "請", "🌊"][width - 1])
  List.filled_by(@length, i => letters[i % 2]).join("")
}

fn check_names(spellings: [Spelling]) {
  with_server(() => {
    (ann, gil) = (customer("ann"), agent("gil"))
    question = ann.open("No power")
    var stored = List<Text>()
    for spelling in spellings {
      name = spelling.text()
      files = [upload(name)]
      for (author, path, body) in [
        (ann, "/tickets", saying("Look", files: files)),
        (ann, "/tickets/1/messages", saying("Look", files: files)),
        (gil, "/tickets/1/notes", saying("Look", files: files)),
        (gil, "/tickets/1/replies", replying("Look", [ann], [question], files)),
      ] {
        fits = 1 <= spelling.length <= 255
        expect refused_field(author.post(path, body))
          == if fits { none } else { some("attachments[0].name") }
        if fits { stored.push(name) }
      }

      for (field, other) in [("name", "company"), ("company", "name")] {
        account = json.object().put("role", "customer").put(field, name).put(other, "A")
        expect refused_field(admin().post("/accounts", account.finish()))
          == if 1 <= spelling.length <= 100 { none } else { some(field) }
      }
    }

    expect test_db.rows("select name from attachment order by id").filter_map(row => row[0])
      == stored
    expect test_db.rows("select id from message").size == 1 + stored.size
  })
}

test "only how many characters a name has decides whether it's taken" (spellings: [Spelling; 8]) {
  check_names(spellings)
}

test "a name is taken up to each end of its limit and no further, in every script" {
  width = each(1..=4)
  lengths: List<Length> = [0, 1, 100, 101, 255, 256]
  check_names(lengths.map(length => Spelling { bytes_per_char: (width, width), length }))
}

// ## How many a ticket shows

// The ids of a ticket's files, and its `has_more_attachments` as JSON.
fn Person.is_shown(self, ticket: Int) -> (List<Int>, Text?) {
  shown = json.decode<ShownFiles>(@get("/tickets/{ticket}").body)
  (shown.attachments.map(file => file.id), shown.has_more_attachments.map(raw => json.encode(raw)))
}

data ShownFiles is Json { attachments: List<Attachment>, has_more_attachments: json.RawJson? }

fn ids(first: Int, last: Int) -> List<Int> { List.filled_by(last - first + 1, i => first + i) }

test "a ticket shows each caller the first 10,000 of their files, and its thread has them all" {
  set_time_limit(120s)
  with_server(() => {
    (ann, bo, gil) = (customer("ann"), customer("bo", none), agent("gil"))
    _ = bo.open("It's dark", files: [upload("his")])
    _ = ann.open("No power", files: List.filled(10, upload("hers")))
    expect gil.merge(2, into: 1) == 200
    ann.add_questions(1, 999)
    expect not database_refuses("""
      insert into attachment (message_id, name, content)
      select id, 'more', 'a' from message, generate_series(1, 10) where id > 2 order by id
      """)

    expect gil.is_shown(1) == (ids(1, 10_000), some("true"))
    expect ann.is_shown(1) == (ids(2, 10_001), none) and bo.is_shown(1) == (ids(1, 1), none)
    expect gil.finds_files(1).map(file => file.id) == ids(1, 10_001)
    expect gil.get("/attachments/10001").body == "a"
  })
}

// The first four are in one ticket, in this order, and the last is Ann's question in another.
type Holder = anns | bos | note | reply_to_both | elsewhere

// Two or three batches often come to just under or over 10,000.
type Batch = one | few | just_under_half | half
type Batches = List<(Holder, Batch)> where it.size <= 6

table files_in(batch: Batch) -> Int {
  :one             => 1
  :few             => 3
  :just_under_half => 4999
  :half            => 5000
}

fn check_shown(batches: Batches) {
  with_server(() => {
    (ann, bo, gil) = (customer("ann"), customer("bo", none), agent("gil"))
    (anns, bos) = (ann.open("No power"), bo.open("It's dark"))
    expect gil.merge(2, into: 1) == 200
    messages = [
      anns,
      bos,
      gil.note(1, "Hm"),
      gil.answer(1, [], to: [ann, bo]),
      ann.open("No sound"),
    ]

    var holders = List<Holder>()  // Each file's, in the order of their ids.
    for (holder, batch) in batches {
      holders.grow_by(files_in(batch), holder)
      expect not database_refuses("""
        insert into attachment (message_id, name, content)
        select {messages[Int(holder)].id}, 'a', 'a' from generate_series(1, {files_in(batch)}::int)
        """)
    }

    views: List<(Person, List<Holder>)> = [
      (ann, [:anns, :reply_to_both]),
      (bo, [:bos, :reply_to_both]),
      (gil, [:anns, :bos, :note, :reply_to_both]),
    ]

    for (person, readable) in views {
      theirs = ids(1, holders.size).filter(id => readable.has(holders[id - 1]))
      (shown, has_more) = person.is_shown(1)
      expect shown == theirs.first_items(10_000)
      expect has_more == if theirs.size > 10_000 { some("true") } else { none }
      expect person.finds_files(1).map(file => file.id).sorted() == theirs
    }
  })
}

test "only the files that a caller can read in a ticket decide which they're shown" (
  batches: Batches,
) {
  set_time_limit(120s)
  check_shown(batches)
}

// This is always tried, since a short run may not draw it.
test "a caller is shown their files of lowest id, past hidden ones and in any message's order" {
  set_time_limit(120s)
  check_shown([
    (:elsewhere, :one),
    (:note, :few),
    (:reply_to_both, :half),
    (:bos, :half),
    (:anns, :half),
    (:bos, :one),
  ])
}
