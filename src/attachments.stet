// A file belongs to its message. So it has that message's readers, and moves with it.
import error
import json { Json }
import sql { Row }
import server/db { Tx }
import server/http { MaybeStaff }
import server/verbs { Verbs }
import ./access { Attachments, Login, Messages }

pub fn add_routes(edit router: http.Router<Login>) { router.read("GET /attachments/:id", download) }

type FileName = Text where 1 <= it.char_count() <= 255

// In JSON, the content is base64.
pub data File { name: FileName, content: List<u8> }
pub File is Json

pub type Files = List<File> where it.size <= 10

pub fn attach(
  edit tx: Tx,
  messages: sql.Writable<Messages, sql.Everyone>,
  message_id: Int,
  files: [File],
) {
  for file in files {
    tx.execute("""
      insert into {access.attachments_of(messages.read_only())} (message_id, name, content)
      values ({message_id}, {file.name}, {file.content})
      """)
  }
}

// Gives a message its own copy of each of these files, in the order that they were attached. The
// database does the copying, so their size doesn't count against a request's memory.
pub fn attach_copies(
  edit tx: Tx,
  messages: sql.Writable<Messages, sql.Everyone>,
  message_id: Int,
  ids: [Int],
) {
  files = access.attachments_of(messages.read_only())
  tx.execute("""
    insert into {files} (message_id, name, content)
    select {message_id}, name, content from {files.read_only()} where id = any({ids}) order by id
    """)
}

pub data Attachment { id: Int, message_id: Int, name: Text, size: Int }
pub Attachment is Json
Attachment is Row

// Lists `files` by id, without their contents. Each has to belong to one of these messages.
pub fn list(edit tx: Tx, files: sql.Rows<Attachments>, message_ids: [Int]) -> List<Attachment> {
  claim if succeeds {
    every file in result { message_ids.has(file.message_id) }
  }

  found = tx.all<Attachment>(
    "select id, message_id, name, octet_length(content) as size from {files} order by id"
  )

  check_belong(found, message_ids)
  found
}

// The files of those of `messages` that have these ids.
pub fn of_messages(messages: sql.Rows<Messages>, ids: [Int]) -> sql.Rows<Attachments> {
  access.attachments_of(messages).read_only().where("message_id = any({ids})")
}

// The `count` files of lowest id in `thread`.
pub fn first_in(thread: sql.Rows<Messages>, count: Int) -> sql.Rows<Attachments> {
  // A thread may have a million files, so the limit picks from bare ids, and no other names are
  // sorted. Without the `+ 0`, Postgres may go through the whole desk's files in order to find
  // them.
  all = access.attachments_of(thread).read_only()
  all.where("id in (select attachment.id from {all} order by attachment.id + 0 limit {count})")
}

fn check_belong(files: [Attachment], message_ids: [Int]) {
  claim succeeds == every file in files { message_ids.has(file.message_id) }

  wanted = Set.of(message_ids)
  if not files.all(file => wanted.has(file.message_id)) {
    fail error.other("a statement returned another message's file")
  }
}

data StoredFile is Row { name: Text, content: List<u8>, readers: List<Int> }

fn download(user: MaybeStaff<Login>, id: Int) -> http.Response {
  // A customer is only sent a file whose message they can read.
  claim if succeeds and access.customer_id(user) is some(customer) {
    last db.one<StoredFile> returned some(file)
      and file.readers.has(customer)
      and identical(
        result,
        http.user_file_download("application/octet-stream", file.name, file.content),
      )
  }

  visible = access.visible_messages(user)
  file = error.found(db.one<StoredFile>("""
    select name, content, readers
    from {access.attachments_of(visible)} join {visible} on message.id = message_id
    where attachment.id = {id}
    """))

  access.check_reader(user, file.readers)
  http.user_file_download("application/octet-stream", file.name, file.content)
}
