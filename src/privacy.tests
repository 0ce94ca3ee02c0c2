// These find each route by themselves, including any that's added later, and look for a leak.
import keys
import server/access_test { Customer }
import server/scenarios
import server/two_worlds
import ./helpers { admin, agent, customer, sent, with_file, with_server }

with scenarios
with Keys, keys.KeyChecks = helpers.test_keys()

fn set_up_customer(name: Str) -> Customer {
  (person, gil) = (customer(name, company: name), agent("gil"))
  ticket = sent(person.post("/tickets", with_file("From {name}", "{name}.txt", name))).ticket_id
  _ = person.get("/attachments/{person.get("/tickets/{ticket}").int_at("attachments.0.id")}")
  _ = gil.reply(ticket, "Dear {name}", to: [person])
  _ = gil.note(ticket, "Only for the desk's eyes")
  apart = gil.split(ticket, [person.ask(ticket, "More from {name}")])
  expect gil.merge(apart, into: person.open("Again from {name}").ticket_id) == 200
  Customer {
    people: [person.client],
    staff: [admin(), gil.client],
    staff_only: [
      "/accounts/*", "/queue", "/tickets/:id/replies", "/tickets/:id/notes", "/tickets/:id/solve",
      "/tickets/:id/merge", "/tickets/:id/split",
    ],
  }
}

test "each route keeps customers apart" {
  set_time_limit(5m)
  access_test.run(with_server, set_up_customer)
}

test "a customer can't tell that a stranger's messages were merged into their ticket" {
  set_time_limit(5m)
  two_worlds.run(with_server, worlds => {
    (ann, bo, gil) = (customer("ann"), customer("bo"), agent("gil"))
    anns = sent(ann.post("/tickets", with_file("No power", "fuse.jpg", "photo"))).ticket_id
    bos = bo.open("It's dark").ticket_id
    _ = gil.reply(bos, "Try the switch", to: [bo])
    _ = gil.note(anns, "She's a friend of the owner")
    _ = worlds.secretly(owner: gil.client, outsiders: [bo.client], () => {
      gil.post("/tickets/{anns}/merge", "\{\"into\":{bos}}")
    })

    expect bo.solve(bos) == 403
      and bo.post("/tickets/{bos}/split", `{"messages":[1]}`).status() == 403
  })
}
