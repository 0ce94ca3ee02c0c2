// A file belongs to its message. So it has that message's readers, and moves with it.
import error
import json { Json }
import sql { Row }
import server/db { Tx }
import server/http { MaybeStaff }
import server/verbs { Verbs }
import ./access { Messages }

pub fn add_routes(edit router: http.Router<Text>) { router.read("GET /attachments/:id", download) }

type FileName = Text where 1 <= it.size <= 255

// In JSON, the content is base64.
pub data File { name: FileName, content: List<u8> }
pub File is Json
File is Row

pub type Files = List<File> where it.size <= 10

pub fn attach(
  edit tx: Tx,
  messages: sql.Writable<Messages, sql.Everyone>,
  message_id: Int,
  files: [File],
) {
  for file in files {
    tx.execute("""
      insert into {access.attachments_of(messages.read_only())} (message_id, name, content)
      values ({message_id}, {file.name}, {file.content})
      """)
  }
}

pub data Attachment { id: Int, message_id: Int, name: Text, size: Int }
pub Attachment is Json
Attachment is Row

pub fn list(edit tx: Tx, messages: sql.Rows<Messages>, message_ids: [Int]) -> List<Attachment> {
  tx.all<Attachment>("""
    select id, message_id, name, octet_length(content) as size
    from {access.attachments_of(messages)} where message_id = any({message_ids}) order by id
    """)
}

fn download(user: MaybeStaff<Text>, id: Int) -> http.Response {
  visible = access.attachments_of(access.visible_messages(user))
  file = error.found(db.one<File>("select name, content from {visible} where id = {id}"))
  http.user_file_download("application/octet-stream", file.name, file.content)
}
