// Replying in a ticket that's full.
import keys
import tasks
import server/scenarios
import server/test_db
import ./helpers { Person, agent, customer, day_after, replying, saying, with_server }

with scenarios
with Keys, keys.KeyChecks = helpers.test_keys()

fn Person.tries_answering(self, ticket: Int, questions: [helpers.Sent], to: [Person]) -> Int {
  @post("/tickets/{ticket}/replies", replying("Here you are", to, questions)).status()
}

fn Person.counts(self, ticket: Int) -> Int { @pages_through(ticket, 100).size }

test "a colleague's looping mail doesn't keep out the reply to a question" {
  set_time_limit(120s)
  with_server(() => {
    (ann, al, gil) = (customer("ann"), customer("al"), agent("gil"))
    (other, question) = (ann.open("Other"), ann.open("No power", cc: [al]))
    ticket = question.ticket_id
    _ = gil.answer(other.ticket_id, [other], to: [ann])
    first = al.ask(ticket, "Out of office", cc: [ann])
    al.add_questions(ticket, 998, cc: [ann])

    expect gil.tries_answering(ticket, [], to: [ann]) == 409
    expect gil.tries_answering(ticket, [question], to: [ann]) == 201 and gil.counts(ticket) == 1001
    expect helpers.queue().map(wait => (wait.customer_id, wait.ticket_id, wait.unanswered))
      == [(al.id, ticket, 999)]
    expect gil.deadline(ticket) == day_after(first)

    expect gil.tries_answering(ticket, [question], to: [ann]) == 409
    expect gil.post("/tickets/{ticket}/notes", saying("Hm")).status() == 409
    expect gil.merge(other.ticket_id, into: ticket) == 409
    expect ann.post("/tickets/{ticket}/messages", saying("Thanks")).status() == 409

    als = List.filled_by(999, i => helpers.Sent { ..first, id: first.id + i })
    expect tasks.map_index(2, _ => gil.tries_answering(ticket, als, to: [al])).sorted()
      == [201, 409]
    expect gil.counts(ticket) == 1002 and gil.status(ticket) == "pending"
    expect gil.solve(ticket) == 204 and gil.try_split(ticket, als).status() == 201
  })
}
