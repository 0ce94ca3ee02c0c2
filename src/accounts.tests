// What becomes of a token once it's been replaced.
import keys
import tasks
import server/scenarios { Reply, wait }
import ./access { Role }
import ./helpers { Person, add_person, admin, with_server, with_token }

with scenarios
with Keys, keys.KeyChecks = helpers.test_keys()

test "the admin's token is a setting, so no request replaces it" {
  with_server(() => {
    refusal = add_person("sue", "supervisor").post("/accounts/1/token", "")
    expect refusal.status() == 409 and refusal.text_at("code") == "admin_token"
    expect admin().get("/queue").status() == 200
  })
}

type Turn = Int where 0 <= it < 4  // The admin, or an account of each role.
type Turns = List<Turn> where it.size <= 8

test "an account has one working token, which is the last that it was given" (turns: Turns) {
  set_time_limit(120s)
  with_server(() => {
    people = [Person { id: 1, client: admin() }] + Role.all.map(role => add_person("al", role.name))
    var tokens = people.map(person => List.filled(1, person.client))
    for turn in turns {
      reply = admin().post("/accounts/{people[turn].id}/token", "")
      expect reply.status() == 201 or turn == 0
      if reply.status() == 201 { tokens[turn].push(with_token("al", reply.text_at("token"))) }
    }

    for given in tokens {
      for i, client in given {
        expect client.get("/tickets").status() == if i == given.size - 1 { 200 } else { 401 }
      }
    }
  })
}

// They've signed in, and are still sending the body, when the admin replaces their token.
fn Person.post_while_shut_out(self, path: Str, body: Str) -> Reply {
  tasks.all(
    () => @client.with_slow_body(500ms).post(path, body),
    () => {
      wait(100ms)
      expect admin().post("/accounts/{@id}/token", "").status() == 201
    },
  ).0
}

test "a supervisor who is shut out can't take their account back" {
  with_server(() => {
    sue = add_person("sue", "supervisor")
    expect sue.post_while_shut_out("/accounts/{sue.id}/token", "\{}").status() == 401
  })
}
