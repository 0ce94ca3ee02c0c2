// What becomes of a token once it's been replaced.
import keys
import tasks
import server/scenarios { Reply, wait }
import ./access { Role }
import ./helpers {
  Person, add_person, admin, agent, customer, replying, saying, with_server, with_token,
}

with scenarios
with Keys, keys.KeyChecks = helpers.test_keys()

test "the admin's token is a setting, so no request replaces it" {
  with_server(() => {
    refusal = add_person("sue", "supervisor").post("/accounts/1/token", "")
    expect refusal.status() == 409 and refusal.text_at("code") == "admin_token"
    expect admin().get("/queue").status() == 200
  })
}

type Turn = Int where 0 <= it < 4  // The admin, or an account of each role.
type Turns = List<Turn> where it.size <= 8

test "an account has one working token, which is the last that it was given" (turns: Turns) {
  set_time_limit(120s)
  with_server(() => {
    people = [Person { id: 1, client: admin() }] + Role.all.map(role => add_person("al", role.name))
    var tokens = people.map(person => List.filled(1, person.client))
    for turn in turns {
      reply = admin().post("/accounts/{people[turn].id}/token", "")
      expect reply.status() == 201 or turn == 0
      if reply.status() == 201 { tokens[turn].push(with_token("al", reply.text_at("token"))) }
    }

    for given in tokens {
      for i, client in given {
        expect client.get("/tickets").status() == if i == given.size - 1 { 200 } else { 401 }
      }
    }
  })
}

// They've signed in, and are still sending the body, when the admin replaces their token.
fn Person.post_while_shut_out(self, path: Str, body: Str) -> Reply {
  tasks.all(
    () => @client.with_slow_body(500ms).post(path, body),
    () => {
      wait(100ms)
      expect admin().post("/accounts/{@id}/token", "").status() == 201
    },
  ).0
}

test "a supervisor who is shut out can't take their account back" {
  with_server(() => {
    sue = add_person("sue", "supervisor")
    expect sue.post_while_shut_out("/accounts/{sue.id}/token", "\{}").status() == 401
  })
}

test "no route writes for someone who has been shut out" {
  set_time_limit(120s)
  route = each(0..9)
  with_server(() => {
    (ann, gil, sue) = (customer("ann"), agent("gil"), add_person("sue", "supervisor"))
    (ticket, other) = (ann.open("One").ticket_id, ann.open("Two").ticket_id)
    reply = gil.reply(ticket, "Done", to: [ann])
    writes: List<(Person, Text, Text)> = [
      (sue, "/accounts", `{"name":"eve","role":"supervisor"}`),
      (sue, "/accounts/{gil.id}/token", "\{}"),
      (ann, "/tickets", saying("Hello")),
      (ann, "/tickets/{ticket}/messages", saying("Hello")),
      (gil, "/tickets/{ticket}/replies", replying("Hello", [ann], [])),
      (gil, "/tickets/{ticket}/notes", saying("Hello")),
      (gil, "/tickets/{ticket}/merge", "\{\"into\":{other}}"),
      (gil, "/tickets/{ticket}/split", "\{\"messages\":[{reply.id}]}"),
      (gil, "/tickets/{ticket}/solve", "\{}"),
    ]

    (person, path, body) = writes[route]
    expect person.post_while_shut_out(path, body).status() == 401

    // It was only refused for its token.
    token = admin().post("/accounts/{person.id}/token", "").text_at("token")
    expect with_token("again", token).post(path, body).status() < 300
  })
}

test "when two supervisors shut each other out at once, only one does" {
  set_time_limit(120s)
  with_server(() => {
    pair = [add_person("sue", "supervisor"), add_person("tom", "supervisor")]
    statuses = simulate(
      only: [],
      () => tasks.map_index(2, i => pair[i].post("/accounts/{pair[1 - i].id}/token", "").status()),
    )
    expect statuses.sorted() == [201, 401]
  })
}
