// Dividing a question. Each further problem in it is quoted into a ticket of its own, as a new
// question that's called an excerpt. The original stays as it was.
import error
import json { Json }
import sql { Row }
import unicode
import server/db { Db, Tx }
import server/http { Created, MaybeStaff }
import server/row
import server/verbs { Verbs }
import ./access { Agent, Login, Messages }
import ./attachments
import ./requests
import ./storage
import ./threads { Kind }
import ./words

pub fn add_routes(edit router: http.Router<Login>) {
  router.with(requests.writing_limits, group => group.change("POST /tickets/:id/divide", divide))
}

// ## The rules

const max_excerpts = 10

type Quote = Text where not words.is_blank(it), "can't be blank"

// What an agent chooses for one excerpt. A request lists them as its `parts`.
data Part is Json { quote: Quote, attachments: List<Int> = [] }

// The message that an agent wants to divide.
data Original is Row {
  kind: Kind,
  excerpt_of: Int?,
  body: Text,
  file_ids: List<Int>,
  quoted: List<Text>,  // The bodies of its excerpts, wherever they are now.
}

type BadDivision = not_divisible | not_a_quote | not_its_file | already_divided | too_many_excerpts

spec fn is_taken_from(original: Original, part: Part) -> Bool {
  original.body.contains(part.quote)
    and unicode.trim(part.quote) != unicode.trim(original.body)
    and every id in part.attachments { original.file_ids.has(id) }
}

spec fn can_divide(original: Original, parts: [Part]) -> Bool {
  original.kind == :question
    and original.excerpt_of is none
    and original.quoted.size + parts.size <= 10
    and every i, part in parts {
      is_taken_from(original, part)
        and not original.quoted.has(part.quote)
        and every j in 0..i { parts[j].quote != part.quote }
    }
}

fn check_parts(original: Original, parts: [Part]) {
  claim succeeds == can_divide(original, parts)

  if original.kind != :question or original.excerpt_of is not none {
    fail BadDivision.not_divisible
  }

  for i, part in parts {
    is_whole = unicode.trim(part.quote) == unicode.trim(original.body)
    if is_whole or not original.body.contains(part.quote) { fail BadDivision.not_a_quote }
    if not part.attachments.all(id => original.file_ids.has(id)) { fail BadDivision.not_its_file }
    if original.quoted.has(part.quote) or parts[..i].any(other => other.quote == part.quote) {
      fail BadDivision.already_divided
    }
  }

  if original.quoted.size + parts.size > max_excerpts { fail BadDivision.too_many_excerpts }
}

fn refusal(why: BadDivision) -> error.Error {
  match why {
    :not_divisible =>
      error.conflict("a reply, a note or an excerpt can't be divided", code: "not_divisible")
    :not_a_quote => error.bad_request(
      "a quote has to be an exact stretch of the question, and not all of it",
      code: "not_a_quote",
    )
    :not_its_file => error.bad_request("a file isn't that question's", code: "not_its_file")
    :already_divided =>
      error.conflict("two excerpts would have the same text", code: "already_divided")
    :too_many_excerpts =>
      error.conflict("a question can have at most 10 excerpts", code: "too_many_excerpts")
  }
}

// ## Dividing

type Parts = List<Part> where 1 <= it.size <= max_excerpts
data Division is Json { question: Int, parts: Parts }

pub data Excerpt { id: Int, ticket_id: Int }
pub Excerpt is Json
Excerpt is Row

data Divided is Json { excerpts: List<Excerpt> }

fn divide(agent: Agent, edit tx: Tx, id: Int, wanted: Division) -> Created<Divided> {
  // It only adds, so it ends no wait, and uses no quota.
  claim never uses Db.write except [access.new_ticket, add]

  // An excerpt has only words and files of its question, and goes into a ticket that was just
  // opened.
  claim before add(_, _, question, part, ticket) {
    question == wanted.question
      and last access.new_ticket returned opened
      and opened == ticket
      and last load_original(_, _, id, question) returned original
      and is_taken_from(original, part)
      and can_divide(original, wanted.parts)
  }

  // The answer has an excerpt for each part, in their order.
  claim if succeeds {
    result.value.excerpts.size == wanted.parts.size and every i, part in wanted.parts {
      any add(_, _, _, added, _) returned excerpt {
        added == part and excerpt == result.value.excerpts[i]
      }
    }
  }

  original = load_original(edit tx, agent, id, wanted.question)
  check_parts(original, wanted.parts) catch why { fail refusal(why) }

  var excerpts = List<Excerpt>()
  for part in wanted.parts {
    ticket = access.new_ticket(edit tx)
    excerpts.push(add(edit tx, agent, wanted.question, part, ticket))
  }

  Created(Divided { excerpts })
}

// It doesn't load the thread, so the ticket may be of any size.
fn load_original(edit tx: Tx, agent: Agent, ticket: Int, id: Int) -> Original {
  messages = access.all_messages(agent).read_only()
  storage.check_not_merged(edit tx, messages, ticket)
  tx.one<Original>("""
    select kind, excerpt_of, body,
      array(select attachment.id from {access.attachments_of(messages)}
        where attachment.message_id = {id}) as file_ids,
      array(select excerpt.body from {messages} excerpt where excerpt.excerpt_of = {id}) as quoted
    from {messages} where id = {id} and ticket_id = {ticket}
    """)
    else fail error.conflict("that message isn't in this ticket", code: "not_in_ticket")
}

fn add(edit tx: Tx, agent: Agent, original: Int, part: Part, ticket: Int) -> Excerpt {
  messages = access.all_messages(agent)
  excerpt = row.required(tx.execute_one<Excerpt>("""
    insert into {messages}
      (ticket_id, kind, author_id, readers, sent_at, body, excerpt_of, divided_by)
    select {ticket}, kind, author_id, readers, sent_at, {part.quote}, id, {agent.id}
    from {messages.read_only()} where id = {original}
    returning id, ticket_id
    """))

  attachments.attach_copies(edit tx, messages, excerpt.id, part.attachments)
  excerpt
}

// ## Finding them

pub data Found { excerpt: Excerpt, excerpt_of: Int?, readers: List<Int> }
Found is Row

// Returns those of `messages` that are excerpts of these originals, by id.
pub fn find(edit tx: Tx, messages: sql.Rows<Messages>, originals: [Int]) -> List<Found> {
  // Without the range, Postgres scans the whole table until it has statistics for that column.
  tx.all<Found>("""
    select id, ticket_id, excerpt_of, readers from {messages}
    where excerpt_of = any({originals}) and excerpt_of between {originals.min()} and {originals.max()}
    order by id
    """)
}

// Returns none for a message that hasn't been divided.
pub fn of_original(found: [Found], original: Int) -> List<Excerpt>? {
  claim (result is none) == every one in found { one.excerpt_of != original }
  claim if result is some(listed) {
    every excerpt: Excerpt {
      listed.has(excerpt)
        == any one in found { one.excerpt == excerpt and one.excerpt_of == original }
    }
  }

  own = found.filter(one => one.excerpt_of == original)
  if own.is_empty() { none } else { own.map(one => one.excerpt) }
}
