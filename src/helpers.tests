// The people in a scene, and what they do. A scene runs the real server beside an empty database,
// on a simulated network and clock.
import json { Json }
import keys { FakeKeys }
import sql
import server/db { Schema }
import server/row
import server/scenarios { Reply, TestClient, as_user }
import server/test_db
import ./database
import ./main

const admin_token: Str = "the admin's token for tests"

// The test database accepts any client, so its password is empty.
pub fn test_keys() -> FakeKeys {
  FakeKeys.with_keys([("DATABASE_URL", "".bytes), ("ADMIN_TOKEN", admin_token.bytes)])
}

pub fn with_server(scene: fn()) { test_db.run(main.main, database.Migrations.steps, scene) }

// The database as a release left it, by how many migrations it had run. An old one is named for
// what it lacks.
pub table Database         | steps_run: Int {
  without_rules_on_answers | 17
  without_admin_token_rule | 23
  without_unicode_subjects | 24
  without_excerpts         | 26
  without_late_file_check  | 33
  current                  | database.Migrations.steps.size
}

// The rows are added an hour before the scene begins. The server then runs the other migrations.
pub fn with_stored(stored: Database, inserts: [Sql], scene: fn()) {
  test_db.run(main.main, database.Migrations.steps[..stored.steps_run], inserts: inserts, scene)
}

// Stores Ann as account 2, and an empty ticket 1.
pub const ann_and_ticket: Sql = """
  insert into account (name, role) values ('ann', 'customer');
  insert into ticket values (default)
  """

pub fn with_token(name: Str, token: Str) -> TestClient {
  as_user(name).with_header("authorization", "Bearer {token}")
}

pub fn admin() -> TestClient { with_token("admin", admin_token) }

pub data Person { id: Int, client: TestClient }

pub fn add_person(name: Str, role: Str, company: Str? = none) -> Person {
  var account = json.object().put("name", name).put("role", role)
  if company is some(given) { account = account.put("company", given) }
  id = admin().post("/accounts", account.finish()).int_at("id")
  Person { id, client: with_token(name, admin().post("/accounts/{id}/token", "").text_at("token")) }
}

pub fn customer(name: Str, company: Str? = "Acme") -> Person {
  add_person(name, "customer", company)
}

pub fn agent(name: Str) -> Person { add_person(name, "agent") }

pub fn Person.with_key(self, key: Str) -> Person {
  Person { id: @id, client: @client.with_header("idempotency-key", key) }
}

pub fn Person.get(self, path: Str) -> Reply { @client.get(path) }
pub fn Person.post(self, path: Str, body: Str) -> Reply { @client.post(path, body) }

// Unlike the server's File, it may have any name.
pub data Upload { name: Text, content: List<u8> }
pub Upload is Json

pub fn upload(name: Str, content: [u8] = [0]) -> Upload { Upload { name, content } }

fn writing(body: Str, files: [Upload]) -> json.Writer {
  message = json.object().put("body", body)
  if files.is_empty() { message } else { message.put("attachments", files) }
}

// The JSON of a question or a note.
pub fn saying(body: Str, cc: [Person] = [], files: [Upload] = []) -> Text {
  if cc.is_empty() { return writing(body, files).finish() }
  writing(body, files).put("cc", cc.map(person => person.id)).finish()
}

pub data Sent { id: Int, ticket_id: Int }
pub Sent is Json

pub fn sent(reply: Reply) -> Sent {
  expect reply.status() == 201
  Sent { id: reply.int_at("id"), ticket_id: reply.int_at("ticket_id") }
}

// A refusal's status and code, such as "409 merged".
pub fn refused(reply: Reply) -> Text { "{reply.status()} {reply.text_at("code")}" }

// The field that a 400 names, or none for a 201. Any other status fails the test.
pub fn refused_field(reply: Reply) -> Text? {
  if reply.status() == 201 { return none }
  expect reply.status() == 400
  reply.text_at("field")
}

pub fn Person.open(self, body: Str, cc: [Person] = [], files: [Upload] = []) -> Sent {
  sent(@post("/tickets", saying(body, cc, files)))
}

pub fn Person.ask(self, ticket: Int, body: Str, cc: [Person] = []) -> Sent {
  sent(@post("/tickets/{ticket}/messages", saying(body, cc)))
}

pub fn replying(body: Str, to: [Person], answers: [Sent], files: [Upload] = []) -> Text {
  writing(body, files)
    .put("to", to.map(person => person.id))
    .put("answers", answers.map(question => question.id))
    .finish()
}

pub fn Person.answer(self, ticket: Int, questions: [Sent], to: [Person]) -> Sent {
  sent(@post("/tickets/{ticket}/replies", replying("Here you are", to, questions)))
}

data Listed is Json { id: Int, kind: Text, author_id: Int }

// What these customers have asked, on the first page of a ticket's thread.
pub fn Person.finds_questions(self, ticket: Int, authors: [Person]) -> List<Sent> {
  items = @get("/tickets/{ticket}/messages").json_at("items")
  thread = json.try_decode<List<Listed>>(items) else panic("a thread is a list of messages")
  thread
    .filter(item => item.kind == "question" and authors.any(author => author.id == item.author_id))
    .map(item => Sent { id: item.id, ticket_id: ticket })
}

// Reads the thread, and answers the questions that it finds from those in `to`.
pub fn Person.reply(self, ticket: Int, body: Str, to: [Person]) -> Sent {
  sent(@post("/tickets/{ticket}/replies", replying(body, to, @finds_questions(ticket, to))))
}

pub fn Person.note(self, ticket: Int, body: Str, files: [Upload] = []) -> Sent {
  sent(@post("/tickets/{ticket}/notes", saying(body, files: files)))
}

pub fn Person.solve(self, ticket: Int) -> Int { @post("/tickets/{ticket}/solve", "").status() }

pub fn Person.merge(self, ticket: Int, into: Int) -> Int {
  @post("/tickets/{ticket}/merge", json.object().put("into", into).finish()).status()
}

pub fn Person.try_split(self, ticket: Int, chosen: [Sent]) -> Reply {
  ids = chosen.map(message => message.id)
  @post("/tickets/{ticket}/split", json.object().put("messages", ids).finish())
}

pub fn Person.split(self, ticket: Int, chosen: [Sent]) -> Int {
  @try_split(ticket, chosen).int_at("id")
}

pub data Part { quote: Text, attachments: List<Int>? = none }
Part is Json

pub fn quoting(quotes: [Str]) -> List<Part> { quotes.map(quote => Part { quote }) }

pub fn dividing(question: Sent, parts: [Part]) -> Text {
  json.object().put("question", question.id).put("parts", parts).finish()
}

pub fn Person.try_divide(self, ticket: Int, question: Sent, parts: [Part]) -> Reply {
  @post("/tickets/{ticket}/divide", dividing(question, parts))
}

pub fn excerpts_in(reply: Reply) -> List<Sent> {
  expect reply.status() == 201
  json.try_decode<List<Sent>>(reply.json_at("excerpts")) else panic("it lists the excerpts")
}

// Makes one excerpt of a question that's still in the ticket that it was sent to.
pub fn Person.quote(self, question: Sent, quote: Str) -> Sent {
  excerpts_in(@try_divide(question.ticket_id, question, quoting([quote])))[0]
}

pub fn Person.status(self, ticket: Int) -> Text { @get("/tickets/{ticket}").text_at("status") }

// The ids of the tickets on a page of their list.
pub fn Person.lists(self, query: Str = "") -> List<Int> {
  page = @get("/tickets{query}")
  List.filled_by(page.int_at("items.size"), i => page.int_at("items.{i}.id"))
}

pub fn Person.sees(self, ticket: Int, field: Str) -> Text {
  @get("/tickets/{ticket}").json_at(field)
}

pub fn Person.deadline(self, ticket: Int) -> Moment? {
  json.decode<Moment?>(@sees(ticket, "deadline"))
}

// A day after the database says that the message was sent.
pub fn day_after(message: Sent) -> Moment {
  with db.Pool = db.new_pool(), db.Db = test_db.of_scene() {
    row.required(db.one<Moment>("select sent_at from message where id = {message.id}")) + 24h
  }
}

// The bodies of the messages that they see in a ticket.
pub fn Person.reads(self, ticket: Int) -> List<Text> {
  page = @get("/tickets/{ticket}/messages")
  List.filled_by(page.int_at("items.size"), i => page.text_at("items.{i}.body"))
}

// The items on every page of a list. Without a limit, the pages are of the usual size.
pub fn every_item<T: Json + Owned>(client: TestClient, path: Str, limit: Int? = none) -> List<T> {
  page_size = if limit is some(size) { "limit={size}&" } else { "" }
  var items = List<T>(), after = ""
  loop {
    page = json.parse(client.get("{path}?{page_size}after={after}").body)
    items.append(page.at("items").decode<List<T>>())
    after = page.at("next").opt_text() else return items
  }
}

// The ids of the messages that they see in a ticket, read in pages of this size.
pub fn Person.pages_through(self, ticket: Int, limit: Int) -> List<Int> {
  every_item<Sent>(@client, "/tickets/{ticket}/messages", limit).map(message => message.id)
}

data Flagged is Json { id: Int, is_waiting: Bool }

// The ids of the messages that staff see as waiting. It fails if any lacks the field.
pub fn Person.sees_waiting(self, ticket: Int) -> List<Int> {
  thread = json.decode<List<Flagged>>(@get("/tickets/{ticket}/messages").json_at("items"))
  thread.filter(message => message.is_waiting).map(message => message.id)
}

// Sends a statement straight to the database, as another program might.
pub fn database_refuses(statement: sql.Statement) -> Bool {
  with db.Pool = db.new_pool(), db.Db = test_db.of_scene() {
    db.transaction(tx => tx.execute(statement)) catch _ { return true }
  }

  false
}

// These two add messages straight to the database, which is quicker than sending each.
pub fn Person.add_questions(self, ticket: Int, count: Int, cc: [Person] = []) {
  readers = (cc.map(person => person.id) + [@id]).sorted()
  expect not database_refuses("""
    insert into message (ticket_id, kind, author_id, readers, body)
    select {ticket}, 'question', {@id}, {readers}::int8[], 'Hello?' from generate_series(1, {count}::int)
    """)
}

pub fn Person.add_notes(self, ticket: Int, count: Int) {
  expect not database_refuses("""
    insert into message (ticket_id, kind, author_id, readers, body)
    select {ticket}, 'note', {@id}, '\{}', 'Hm' from generate_series(1, {count}::int)
    """)
}

pub data Wait {
  customer_id: Int,
  ticket_id: Int,
  waiting_since: Moment,
  deadline: Moment,
  unanswered: Int,
  is_overdue: Bool,
}

Wait is Json

// The whole queue, read in pages of two.
pub fn queue() -> List<Wait> { every_item<Wait>(admin(), "/queue", limit: 2) }

// Each entry's customer and ticket.
pub fn queue_entries() -> List<(Int, Int)> {
  queue().map(wait => (wait.customer_id, wait.ticket_id))
}

pub fn Person.file_names(self, ticket: Int) -> List<Text> {
  shown = @get("/tickets/{ticket}")
  List.filled_by(shown.int_at("attachments.size"), i => shown.text_at("attachments.{i}.name"))
}

pub fn every_space() -> List<Char> {
  List.filled_by(0x10000, code => Char.of(u32(code))).filter_map(c => c).filter(c => c.is_space())
}
