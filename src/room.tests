// The limit of 1,000 messages in a ticket, in the routes and in the database.
import keys
import tasks
import server/scenarios
import server/test_db
import ./helpers {
  Person, Sent, agent, customer, database_refuses, day_after, replying, saying, with_server,
}

with scenarios
with Keys, keys.KeyChecks = helpers.test_keys()

// ## Filling a ticket

test "a full ticket takes no note, merge or reply that ends no wait until it's split" {
  set_time_limit(120s)
  with_server(() => {
    (ann, gil) = (customer("ann"), agent("gil"))
    (first, other) = (ann.open("One"), ann.open("Other").ticket_id)
    full = first.ticket_id
    gil.add_notes(full, 998)
    last = ann.ask(full, "The thousandth")
    expect gil.post("/tickets/{full}/notes", saying("One more")).status() == 409
    expect gil.post("/tickets/{full}/replies", replying("One more", [ann], [])).status() == 409
    expect gil.merge(other, into: full) == 409 and gil.lists() == [other, full]
    _ = gil.split(full, [last])
    expect gil.merge(other, into: full) == 200
  })
}

test "only the messages that a customer can read fill a ticket for them" {
  set_time_limit(120s)
  with_server(() => {
    (ann, bo, gil) = (customer("ann"), customer("bo"), agent("gil"))
    ticket = ann.open("One", cc: [bo]).ticket_id
    ann.add_questions(ticket, 997)
    _ = gil.reply(ticket, "Looking", to: [ann])
    _ = gil.note(ticket, "The thousandth, which Ann can't read")
    last = ann.ask(ticket, "Her thousandth")
    expect ann.post("/tickets/{ticket}/messages", saying("One more")).status() == 409

    // Bo can't see how full it is for Ann, so that doesn't stop him from copying her in.
    bos = bo.ask(ticket, "Me too", cc: [ann])
    expect gil.post("/tickets/{ticket}/notes", saying("Hm")).status() == 409
    apart = gil.split(ticket, [last])  // It can be split, though that leaves 1,001.
    expect gil.merge(apart, into: ticket) == 409 and gil.merge(ticket, into: apart) == 409
    _ = gil.split(ticket, [bos])
    _ = ann.ask(ticket, "Room for one")
  })
}

test "when two questions race for a ticket's last place, only one gets it" {
  set_time_limit(120s)
  with_server(() => {
    ann = customer("ann")
    ticket = ann.open("One").ticket_id
    ann.add_questions(ticket, 998)
    statuses =
      tasks.map_index(2, _ => ann.post("/tickets/{ticket}/messages", saying("Me")).status())
    expect statuses.sorted() == [201, 409]
  })
}

// ## Replying in a ticket that's full

fn Person.tries_answering(self, ticket: Int, questions: [Sent], to: [Person]) -> Int {
  @post("/tickets/{ticket}/replies", replying("Here you are", to, questions)).status()
}

fn Person.counts(self, ticket: Int) -> Int { @pages_through(ticket, 100).size }

test "a colleague's looping mail doesn't keep out the reply to a question" {
  set_time_limit(120s)
  with_server(() => {
    (ann, al, gil) = (customer("ann"), customer("al"), agent("gil"))
    (other, question) = (ann.open("Other"), ann.open("No power", cc: [al]))
    ticket = question.ticket_id
    _ = gil.answer(other.ticket_id, [other], to: [ann])
    first = al.ask(ticket, "Out of office", cc: [ann])
    al.add_questions(ticket, 998, cc: [ann])

    expect gil.tries_answering(ticket, [], to: [ann]) == 409
    expect gil.tries_answering(ticket, [question], to: [ann]) == 201 and gil.counts(ticket) == 1001
    expect helpers.queue().map(wait => (wait.customer_id, wait.ticket_id, wait.unanswered))
      == [(al.id, ticket, 999)]
    expect gil.deadline(ticket) == day_after(first)

    expect gil.tries_answering(ticket, [question], to: [ann]) == 409
    expect gil.post("/tickets/{ticket}/notes", saying("Hm")).status() == 409
    expect gil.merge(other.ticket_id, into: ticket) == 409
    expect ann.post("/tickets/{ticket}/messages", saying("Thanks")).status() == 409

    als = List.filled_by(999, i => Sent { ..first, id: first.id + i })
    expect tasks.map_index(2, _ => gil.tries_answering(ticket, als, to: [al])).sorted()
      == [201, 409]
    expect gil.counts(ticket) == 1002 and gil.status(ticket) == "pending"
    expect gil.solve(ticket) == 204 and gil.try_split(ticket, als).status() == 201
  })
}

// Ann has asked two questions, of which the first is answered. Al has asked one, and the last is an
// excerpt of Ann's first.
type Question = answered | anns | als | excerpt
type Named = List<Question> where it.size <= 3
data Attempt { answers: Named, is_also_to_al: Bool }

type NearlyFull = Int where 998 <= it <= 1003
type Notes = Int where 0 <= it <= 990

// The rest of the ticket is filled by notes, and by questions that neither Ann nor Al can read.
fn check_replies(size: NearlyFull, notes: Notes, attempts: [Attempt]) {
  with_server(() => {
    (ann, al, bo, gil) = (customer("ann"), customer("al"), customer("bo", none), agent("gil"))
    first = ann.open("No power. No water.", cc: [al])
    ticket = first.ticket_id
    _ = gil.answer(ticket, [first], to: [ann])
    questions = [
      first,
      ann.ask(ticket, "No sound"),
      al.ask(ticket, "No heat"),
      gil.quote(first, "No water."),
    ]
    expect gil.merge(questions[3].ticket_id, into: ticket) == 200
    gil.add_notes(ticket, notes)
    bo.add_questions(ticket, size - 5 - notes)
    var held: Int = size, waiting: List<Question> = [:anns, :als, :excerpt]
    for attempt in attempts {
      is_answerable = attempt.is_also_to_al or not attempt.answers.has(:als)
      is_due = is_answerable and (held < 1000 or waiting.any(one => attempt.answers.has(one)))
      to: List<Person> = if attempt.is_also_to_al { [ann, al] } else { [ann] }
      expect gil.tries_answering(ticket, attempt.answers.map(one => questions[Int(one)]), to)
        == if is_due { 201 } else { 409 }

      if is_due {
        held += 1
        waiting.retain(one => not attempt.answers.has(one))
      }

      expect helpers.queue().filter(wait => wait.customer_id != bo.id).sum(wait => wait.unanswered)
        == waiting.size
    }

    expect test_db.rows("select count(*) from message")[0][0] == "{held}"
  })
}

test "a ticket's size only refuses the replies that end no wait" (
  size: NearlyFull,
  notes: Notes,
  attempts: [Attempt; 6],
) {
  set_time_limit(120s)
  check_replies(size, notes, attempts)
}

// These are always tried, since a short run may not draw them.
test "each kind of question is answered once as a ticket goes past its limit" {
  set_time_limit(120s)
  named: List<Named> = [
    [],
    [:answered],
    [:als],
    [:excerpt],
    [:excerpt],
    [:answered, :anns],
    [:anns, :als],
  ]
  check_replies(each(999, 1001), notes: 500, [false, true].flat_map(is_also_to_al => {
    named.map(answers => Attempt { answers, is_also_to_al })
  }))
}

test "the database only lets a reply into a full ticket if it ends a wait" {
  set_time_limit(120s)
  with_server(() => {
    ann = customer("ann")
    ann.add_questions(ann.open("No power").ticket_id, 999)

    // Question 0 doesn't exist.
    for (reply, question, is_refused) in [(2000, 0, true), (2000, 1, false), (2001, 1, true)] {
      expect is_refused == database_refuses("""
        with reply as (
          insert into message (id, ticket_id, kind, author_id, readers, body)
          values ({reply}, 1, 'reply', 1, {[ann.id]}::int8[], 'Plug it in'))
        update message set answered_by = {reply} where id = {question} and answered_by is null
        """)
    }
  })
}
