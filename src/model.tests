// Runs generated histories on the server and on a plain list of messages, and compares what
// everyone sees after each step. The model is written from the rules in NOTES.md, and calls none of
// the server's code.
import json { Json }
import keys
import server/scenarios { kill, move_clock, start }
import ./helpers {
  Part, Person, Sent, Wait, agent, customer, day_after, excerpts_in, queue, quoting, refused,
  refused_field, replying, saying, upload, with_server,
}

with scenarios
with Keys, keys.KeyChecks = helpers.test_keys()

// ## The model

type Role = asks | replies | notes

data Named is Json { id: Int, name: Text }

data Entry {
  sent: Sent,  // Its ticket is the one that it was sent to.
  ticket: Int,
  role: Role,
  author: Int,
  readers: List<Int>,
  body: Text,
  files: List<Named>,
  due: Moment,  // A day after it was sent.
  is_waiting: Bool,
  is_solved: Bool = false,
  excerpt_of: Int? = none,
}

data Move { sent: Sent, from: Int }

data Model {
  customers: List<Person>,
  staff: Person,
  entries: List<Entry> = [],  // In the order that they'd have in one thread.
  moves: List<Move> = [],
}

fn Model.read_by(self, person: Person) -> List<Entry> {
  @entries.filter(entry => person.id == @staff.id or entry.readers.has(person.id))
}

fn ticket_ids(entries: [Entry]) -> List<Int> {
  Set.of(entries.map(entry => entry.ticket)).keys().sorted().reversed()
}

fn in_ticket(entries: [Entry], ticket: Int) -> List<Entry> {
  entries.filter(entry => entry.ticket == ticket)
}

fn status_of(entries: [Entry]) -> Text {
  if entries.any(entry => entry.is_waiting) { return "open" }
  if entries.all(entry => entry.is_solved) { "solved" } else { "pending" }
}

// Including those that have been merged away.
fn Model.every_ticket(self) -> List<Int> {
  Set.of(ticket_ids(@entries) + @moves.map(move => move.from)).keys().sorted()
}

// The ticket that a link takes them to, or none for a 404.
fn Model.lands_on(self, person: Person, link: Int) -> Int? {
  theirs = @read_by(person)
  if ticket_ids(theirs).has(link) { return link }

  var landing: Int? = none
  for move in @moves {
    if move.from == link and theirs.first_where(entry => entry.sent == move.sent) is some(entry) {
      landing = entry.ticket
    }
  }

  landing
}

// Files are numbered across the whole desk.
fn Model.new_file(self, name: Str) -> Named {
  Named { id: @entries.sum(entry => entry.files.size) + 1, name }
}

fn Model.move(edit self, moved: [Sent], to: Int) {
  for edit entry in @entries {
    if moved.has(entry.sent) {
      @moves.push(Move { sent: entry.sent, from: entry.ticket })
      entry.ticket = to
    }
  }
}

// ## Actions

type Who = ann | bo | cy
type Pick = Int where 0 <= it < 6
type Bits = Int where 0 <= it < 64  // Bit i chooses the ith of a list.

// What a reply names in `answers`.
type Answers = left_out | of_recipients(Bits) | of_any_message(Bits)

// Every message that isn't an excerpt has a body like "7 abc ".
type Words = number | a | ab | bc | all_but_spaces | other_case
type Enclosing = no_file | its_files | first_file_of_all

type Action =
  | open(Who, cc: Bits)
  | ask(Who, Pick, cc: Bits)
  | ask_by_link(Who, link: Pick)  // Any ticket that there has ever been.
  | reply(Pick, to: Bits, Answers)
  | note(Pick)
  | solve(Pick)
  | merge(Pick, into: Pick)
  | split(Pick, Bits)
  | divide(Pick, message: Pick, first: (Words, Enclosing), second: (Words, Enclosing)?)
  | change_by_old_link(link: Pick)  // One that's been merged away.
  | restart

fn chosen<T: Copy + Owned>(items: [T], bits: Bits) -> List<T> {
  var found = List<T>()
  for i, item in items {
    if ((bits >> (i % 6)) & 1) == 1 { found.push(item) }
  }

  found
}

fn pick(entries: [Entry], n: Pick) -> Int {
  ids = ticket_ids(entries)
  ids[n % ids.size]
}

// Each message has one file, and both are named by how many messages came before.
fn Model.write(
  edit self,
  author: Person,
  path: Str,
  role: Role,
  others: [Person],
  answers: List<Int>? = none,
) {
  name = "{@entries.size}"
  ids = others.map(person => person.id)
  var body = json.object().put("body", "{name} abc ").put("attachments", [upload(name)])
  if role != :notes {
    body = body.put(if role == :asks { "cc" } else { "to" }, ids)
  }

  if answers is some(questions) { body = body.put("answers", questions) }

  began = Clock.now()
  sent = helpers.sent(author.post(path, body.finish()))
  due = day_after(sent)
  expect began + 24h <= due <= Clock.now() + 24h

  readers = Set.of(if role == :asks { ids + [author.id] } else { ids }).keys().sorted()
  is_waiting = role == :asks
  @entries.push(Entry {
    sent,
    ticket: sent.ticket_id,
    role,
    author: author.id,
    readers,
    body: "{name} abc ",
    files: [@new_file(name)],
    due,
    is_waiting,
  })
}

fn Model.reply(edit self, ticket: Int, to: [Person], answers: Answers) {
  (path, to_ids) = ("/tickets/{ticket}/replies", to.map(person => person.id))
  theirs = in_ticket(@entries, ticket)
    .filter(entry => entry.role == :asks and to_ids.has(entry.author))
    .map(entry => entry.sent.id)

  body = json.object().put("body", "Hi").put("to", to_ids)
  named = match answers {
    :left_out => {
      expect refused_field(@staff.post(path, body.finish())) == "answers"
      return
    }
    :of_recipients(bits) => chosen(theirs, bits)
    :of_any_message(bits) => chosen(@entries, bits).map(entry => entry.sent.id)
  }

  if not named.all(id => theirs.has(id)) {
    expect refused(@staff.post(path, body.put("answers", named).finish())) == "409 not_answerable"
    return
  }

  for edit entry in @entries {
    if named.has(entry.sent.id) { entry.is_waiting = false }
  }

  @write(@staff, path, :replies, to, named)
}

fn Entry.part(self, words: Words, enclosing: Enclosing) -> Part {
  quote = match words {
    :number => @body.cut(' ').0
    :a => " a"
    :ab => "ab"
    :bc => "bc "
    :all_but_spaces => @body.trim()
    :other_case => "AB"
  }

  attachments: List<Int> = match enclosing {
    :no_file => []
    :its_files => @files.map(file => file.id)
    :first_file_of_all => [1]
  }

  Part { quote, attachments }
}

// Any one of them may be given.
fn Model.reasons_not_to_divide(self, original: Entry, parts: [Part]) -> List<Text> {
  var reasons = List<Text>()
  if original.role != :asks or original.excerpt_of is not none { reasons.push("409 not_divisible") }
  for part in parts {
    (before, after) = original.body.cut_text(part.quote)
    if after is none or "{before}{after else ""}".is_blank() { reasons.push("400 not_a_quote") }

    if part.attachments is some(ids) and ids.any(id => original.files.all(file => file.id != id)) {
      reasons.push("400 not_its_file")
    }
  }

  earlier = @entries.filter(entry => entry.excerpt_of == original.sent.id)
  texts = earlier.map(entry => entry.body) + parts.map(part => part.quote)
  if Set.of(texts).size < texts.size { reasons.push("409 already_divided") }
  reasons
}

fn Model.divide(edit self, original: Entry, parts: [Part]) {
  reply = @staff.try_divide(original.ticket, original.sent, parts)
  if parts.find_where(part => part.quote.is_blank()) is some(i) {
    expect refused_field(reply) == "parts[{i}].quote"
    return
  }

  reasons = @reasons_not_to_divide(original, parts)
  if not reasons.is_empty() {
    expect reasons.has(refused(reply))
    return
  }

  (id, made) = (original.sent.id, excerpts_in(reply))
  expect made.size == parts.size
  for i, sent in made {
    expect not @every_ticket().has(sent.ticket_id)
    files = original.files.filter(file => parts[i].attachments is some(ids) and ids.has(file.id))
    last = @entries.find_last_where(entry => entry.sent.id == id or entry.excerpt_of == id)
      else panic("the original is there")

    @entries.insert(last + 1, Entry {
      ..original,
      sent,
      ticket: sent.ticket_id,
      body: parts[i].quote,
      files: files.map(file => @new_file(file.name)),
      is_waiting: true,
      is_solved: false,
      excerpt_of: id,
    })
  }
}

// Staff can do nothing to a ticket that's been merged away.
fn Model.try_every_change(self, gone: Int) {
  first = @entries[0]
  for reply in [
    @staff.post("/tickets/{gone}/replies", replying("Hi", @customers, [])),
    @staff.post("/tickets/{gone}/notes", saying("Hm")),
    @staff.post("/tickets/{gone}/solve", ""),
    @staff.post("/tickets/{gone}/merge", "\{\"into\":{first.ticket}}"),
    @staff.post("/tickets/{first.ticket}/merge", "\{\"into\":{gone}}"),
    @staff.try_split(gone, [first.sent]),
    @staff.try_divide(gone, first.sent, quoting(["c"])),
  ] {
    expect refused(reply) == "409 merged"
  }
}

fn Model.act(edit self, action: Action) {
  staff = copy @staff
  match action {
    :open(who, cc) => @write(@customers[Int(who)], "/tickets", :asks, chosen(@customers, cc))
    :ask(who, n, cc) => {
      author = @customers[Int(who)]
      ticket = pick(@read_by(author), n)
      @write(author, "/tickets/{ticket}/messages", :asks, chosen(@customers, cc))
      expect @entries[@entries.size - 1].ticket == ticket
    }
    :ask_by_link(who, n) => {
      (author, links) = (@customers[Int(who)], @every_ticket())
      link = links[n % links.size]
      path = "/tickets/{link}/messages"
      if @lands_on(author, link) is some(ticket) {
        @write(author, path, :asks, [])
        expect @entries[@entries.size - 1].ticket == ticket
      } else {
        expect author.post(path, saying("Let me in")).status() == 404
      }
    }
    :reply(n, bits, answers) => {
      ticket = pick(@entries, n)
      present = @customers.filter(person => ticket_ids(@read_by(person)).has(ticket))
      to = chosen(present, bits)
      if not to.is_empty() { @reply(ticket, to, answers) }
    }
    :note(n) => {
      ticket = pick(@entries, n)
      was_solved = status_of(in_ticket(@entries, ticket)) == "solved"
      @write(staff, "/tickets/{ticket}/notes", :notes, [])
      @entries[@entries.size - 1].is_solved = was_solved
    }
    :solve(n) => {
      ticket = pick(@entries, n)
      is_open = status_of(in_ticket(@entries, ticket)) == "open"
      expect staff.solve(ticket) == if is_open { 409 } else { 204 }
      for edit entry in @entries {
        if entry.ticket == ticket and not is_open { entry.is_solved = true }
      }
    }
    :merge(n, m) => {
      (source, target) = (pick(@entries, n), pick(@entries, m))
      expect staff.merge(source, into: target) == if source == target { 400 } else { 200 }
      if source != target {
        @move(in_ticket(@entries, source).map(entry => entry.sent), target)
      }
    }
    :split(n, bits) => {
      ticket = pick(@entries, n)
      thread = in_ticket(@entries, ticket).map(entry => entry.sent)
      moved = chosen(thread, bits)
      reply = staff.try_split(ticket, moved)
      if moved.is_empty() or moved.size == thread.size {
        expect reply.status() == if moved.is_empty() { 400 } else { 409 }
        return
      }

      new_ticket = reply.int_at("id")
      expect not @every_ticket().has(new_ticket)
      @move(moved, new_ticket)
    }
    :divide(n, m, first, second) => {
      thread = in_ticket(@entries, pick(@entries, n))
      original = thread[m % thread.size]
      parts = [some(first), second].filter_map(part => part)
      @divide(original, parts.map(((words, enclosing)) => original.part(words, enclosing)))
    }
    :change_by_old_link(n) => {
      gone = @every_ticket().filter(id => not ticket_ids(@entries).has(id))
      @try_every_change(gone[n % gone.size])
    }
    :restart => {
      kill()
      start([])
    }
  }
}

// ## What everyone should see

data Shown is Json {
  id: Int,
  subject: Text,
  status: Text,
  deadline: Moment?,
  participants: List<Int>,
  attachments: List<Named>,
  has_more_attachments: Bool?,
}

data ShownMessage is Json {
  id: Int,
  ticket_id: Int,
  author_id: Int,
  readers: List<Int>,
  body: Text,
  attachments: List<Named>,
  is_waiting: Bool?,
  excerpt_of: Int?,
  divided_by: Int?,
  excerpts: List<Sent>?,
}

fn Model.shown_to(self, person: Person, entry: Entry) -> ShownMessage {
  sees_others = person.id == @staff.id or entry.role == :asks
  excerpts = @entries
    .filter(other => other.excerpt_of == entry.sent.id)
    .map(other => Sent { id: other.sent.id, ticket_id: other.ticket })

  ShownMessage {
    id: entry.sent.id,
    ticket_id: entry.ticket,
    author_id: entry.author,
    readers: if sees_others { entry.readers } else { [person.id] },
    body: entry.body,
    attachments: entry.files,
    is_waiting: if person.id == @staff.id { entry.is_waiting } else { none },
    excerpt_of: entry.excerpt_of,
    divided_by: if person.id == @staff.id and entry.excerpt_of is not none {
      @staff.id
    } else {
      none
    },
    excerpts: if excerpts.is_empty() { none } else { excerpts },
  }
}

fn Model.check_link(self, person: Person, link: Int) {
  (shown, messages) = (person.get("/tickets/{link}"), person.get("/tickets/{link}/messages"))
  ticket = @lands_on(person, link) else {
    expect shown.status() == 404 and messages.status() == 404
    return
  }

  thread = in_ticket(@read_by(person), ticket)
  expect json.decode<List<ShownMessage>>(messages.json_at("items"))
    == thread.map(entry => @shown_to(person, entry))

  introductions = thread.filter(entry => person.id == @staff.id or entry.role == :asks)
  participants = @customers.map(other => other.id).filter(id => {
    id == person.id or introductions.any(entry => entry.readers.has(id))
  })

  files = thread.flat_map(entry => entry.files).sorted_by(file => file.id)
  expect json.decode<Shown>(shown.body) == Shown {
    id: ticket,
    subject: thread[0].body.trim_start(),
    status: status_of(thread),
    deadline: thread.first_where(entry => entry.is_waiting).map(entry => entry.due),
    participants,
    attachments: files.first_items(10_000),
    has_more_attachments: if files.size > 10_000 { true } else { none },
  }
}

data Heading is Json { id: Int, subject: Text, status: Text, deadline: Moment? }

fn heading(thread: [Entry]) -> Heading {
  Heading {
    id: thread[0].ticket,
    subject: thread[0].body.trim_start(),
    status: status_of(thread),
    deadline: thread.first_where(entry => entry.is_waiting).map(entry => entry.due),
  }
}

// `filter` is the part of a query that should leave them just these tickets.
fn Model.check_list(self, person: Person, filter: Str, tickets: [Int]) {
  visible = @read_by(person)
  expect json.decode<List<Heading>>(person.get("/tickets?{filter}").json_at("items"))
    == tickets.map(id => heading(in_ticket(visible, id)))
  for status in ["open", "pending", "solved"] {
    expect person.lists("?status={status}&{filter}")
      == tickets.filter(id => status_of(in_ticket(visible, id)) == status)
  }
}

// Staff find every ticket that a customer is in, and so does that customer. Anyone else only finds
// those where the two share a question.
fn Model.tickets_of(self, participant: Person, caller: Person) -> List<Int> {
  theirs = @read_by(participant)
  if caller.id == @staff.id or caller.id == participant.id { return ticket_ids(theirs) }
  ticket_ids(theirs.filter(entry => entry.role == :asks and entry.readers.has(caller.id)))
}

fn Model.check(self) {
  for person in @customers + [@staff] {
    @check_list(person, "", ticket_ids(@read_by(person)))
    for other in @customers {
      @check_list(person, "participant={other.id}", @tickets_of(other, caller: person))
    }

    for link in @every_ticket() { @check_link(person, link) }
  }

  expect queue() == @expected_queue()
}

// The entries are in the order that they were sent, so the first to wait has waited longest.
fn Model.expected_queue(self) -> List<Wait> {
  waiting = @entries.filter(entry => entry.is_waiting)
  waits = waiting.filter_map(entry => {
    theirs = in_ticket(waiting, entry.ticket).filter(other => other.author == entry.author)
    if entry != theirs[0] { return none }
    Wait {
      customer_id: entry.author,
      ticket_id: entry.ticket,
      waiting_since: entry.due - 24h,
      deadline: entry.due,
      unanswered: theirs.size,
      is_overdue: Clock.now() > entry.due,
    }
  })

  waits.sorted_by(wait => (wait.waiting_since, wait.ticket_id))
}

fn Model.check_downloads(self) {
  for person in @customers + [@staff] {
    for entry in @entries {
      for file in entry.files {
        expect person.get("/attachments/{file.id}").status()
          == if @read_by(person).has(entry) { 200 } else { 404 }
      }
    }
  }
}

type Actions = List<Action> where it.size <= 20

fn play(actions: [Action]) {
  with_server(() => {
    var model = Model {
      customers: [customer("ann"), customer("bo"), customer("cy")],
      staff: agent("gil"),
    }

    // It starts with strangers in one ticket, since that's where a leak would be.
    opening: List<Action> = [
      :open(:ann, 0),
      :open(:bo, 0),
      :open(:cy, 0),
      :reply(0, 1, :of_recipients(1)),
      :merge(1, 2),
    ]
    for action in opening + actions {
      move_clock(5h)  // So a question is overdue five steps later.
      model.act(action)
      model.check()
    }

    model.check_downloads()
  })
}

test "the server agrees with a plain list of messages" (actions: Actions) {
  set_time_limit(5m)
  play(actions)
}

// This history is always played, since a short run may not generate one like it.
test "it agrees when a customer's messages leave a ticket for two others" {
  set_time_limit(5m)
  play([
    :ask(:bo, 0, cc: 0b001),
    :ask(:bo, 0, cc: 0),
    :reply(1, 0b011, :of_recipients(0b101)),
    :reply(1, 0b001, :of_any_message(0b010)),
    :split(1, 0b0010),
    :merge(2, 1),
    :ask_by_link(:bo, 0),
    :ask_by_link(:cy, 0),
    :change_by_old_link(0),
    :reply(1, 0b010, :left_out),
    :reply(1, 0b010, :of_recipients(0b111111)),
  ])
}

test "it agrees when excerpts are merged, split and answered" {
  set_time_limit(5m)
  play([
    :divide(1, 1, (:ab, :its_files), (:a, :no_file)),    // Bo's, which is waiting.
    :divide(0, 0, (:number, :first_file_of_all), none),  // " a" has no number, so it's blank.
    :divide(3, 0, (:bc, :first_file_of_all), none),      // Ann's, which was answered.
    :merge(0, 1),
    :divide(0, 0, (:number, :no_file), none),
    :divide(3, 1, (:number, :no_file), (:a, :its_files)),
    :merge(0, 3),
    :merge(0, 2),
    :reply(1, 0b010, :of_recipients(0b011)),
    :split(1, 0b010010),
    :reply(0, 0b011, :of_recipients(0b11)),
    :solve(2),
    :divide(2, 1, (:number, :its_files), none),
  ])
}
