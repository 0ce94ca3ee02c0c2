// Who manages accounts, what becomes of a token once it's been replaced, and who is a colleague.
import json
import keys
import tasks
import server/scenarios { Reply, anonymous, wait }
import server/test_db
import ./access { Role }
import ./helpers {
  Person, add_person, admin, agent, customer, database_refuses, dividing, quoting, refused,
  refused_field, replying, saying, with_server, with_stored, with_token,
}

with scenarios
with Keys, keys.KeyChecks = helpers.test_keys()

// ## Managing accounts

test "the admin adds accounts, and a stranger can't" {
  with_server(() => {
    ann = `{"name":"ann","role":"customer"}`
    expect anonymous().post("/accounts", ann).status() == 401
    expect with_token("eve", "a guess at the admin's token").post("/accounts", ann).status() == 401
    expect admin().post("/accounts", `{"name":"ann","role":"queen"}`).status() == 400
    expect admin().post("/accounts", ann).int_at("id") == 2
  })
}

test "staff look accounts up, and only supervisors manage them" {
  with_server(() => {
    (ann, gil, sue) = (customer("ann"), agent("gil"), add_person("sue", "supervisor"))
    expect ann.get("/accounts").status() == 403
    expect gil.get("/accounts").json_at("items.1")
      == `{"id":2,"name":"ann","role":"customer","company":"Acme"}`
    for person in [ann, gil] {
      expect person.post("/accounts", `{"name":"eve","role":"supervisor"}`).status() == 403
      expect person.post("/accounts/{sue.id}/token", "").status() == 403
    }

    expect sue.post("/accounts/99/token", "").status() == 404
    expect sue.post("/accounts/{gil.id}/token", "").status() == 201
    expect gil.get("/accounts").status() == 401  // A new token ends the last one.
  })
}

// ## Tokens

test "the admin's token is a setting, so no request replaces it" {
  with_server(() => {
    sue = add_person("sue", "supervisor")
    expect refused(sue.post("/accounts/1/token", "")) == "409 admin_token"
    expect admin().get("/queue").status() == 200
  })
}

type Turn = Int where 0 <= it < 4  // The admin, or an account of each role.
type Turns = List<Turn> where it.size <= 8

test "an account has one working token, which is the last that it was given" (turns: Turns) {
  set_time_limit(120s)
  with_server(() => {
    people = [Person { id: 1, client: admin() }] + Role.all.map(role => add_person("al", role.name))
    var tokens = people.map(person => List.filled(1, person.client))
    for turn in turns {
      reply = admin().post("/accounts/{people[turn].id}/token", "")
      expect reply.status() == 201 or turn == 0
      if reply.status() == 201 { tokens[turn].push(with_token("al", reply.text_at("token"))) }
    }

    for given in tokens {
      for i, client in given {
        expect client.get("/tickets").status() == if i == given.size - 1 { 200 } else { 401 }
      }
    }
  })
}

// They've signed in, and are still sending the body, when the admin replaces their token.
fn Person.post_while_shut_out(self, path: Str, body: Str) -> Reply {
  tasks.all(
    () => @client.with_slow_body(500ms).post(path, body),
    () => {
      wait(100ms)
      expect admin().post("/accounts/{@id}/token", "").status() == 201
    },
  ).0
}

test "a supervisor who is shut out can't take their account back" {
  with_server(() => {
    sue = add_person("sue", "supervisor")
    expect sue.post_while_shut_out("/accounts/{sue.id}/token", "\{}").status() == 401
  })
}

test "no route writes for someone who has been shut out" {
  set_time_limit(120s)
  route = each(0..10)
  with_server(() => {
    (ann, gil, sue) = (customer("ann"), agent("gil"), add_person("sue", "supervisor"))
    question = ann.open("One")
    (ticket, other) = (question.ticket_id, ann.open("Two").ticket_id)
    reply = gil.reply(ticket, "Done", to: [ann])
    writes: List<(Person, Text, Text)> = [
      (sue, "/accounts", `{"name":"eve","role":"supervisor"}`),
      (sue, "/accounts/{gil.id}/token", "\{}"),
      (ann, "/tickets", saying("Hello")),
      (ann, "/tickets/{ticket}/messages", saying("Hello")),
      (gil, "/tickets/{ticket}/replies", replying("Hello", [ann], [])),
      (gil, "/tickets/{ticket}/notes", saying("Hello")),
      (gil, "/tickets/{ticket}/merge", "\{\"into\":{other}}"),
      (gil, "/tickets/{ticket}/split", "\{\"messages\":[{reply.id}]}"),
      (gil, "/tickets/{ticket}/solve", "\{}"),
      (gil, "/tickets/{ticket}/divide", dividing(question, quoting(["O"]))),
    ]

    (person, path, body) = writes[route]
    expect person.post_while_shut_out(path, body).status() == 401

    // It was only refused for its token.
    token = admin().post("/accounts/{person.id}/token", "").text_at("token")
    expect with_token("again", token).post(path, body).status() < 300
  })
}

test "when two supervisors shut each other out at once, only one does" {
  set_time_limit(120s)
  with_server(() => {
    pair = [add_person("sue", "supervisor"), add_person("tom", "supervisor")]
    statuses = simulate(
      only: [],
      () => tasks.map_index(2, i => pair[i].post("/accounts/{pair[1 - i].id}/token", "").status()),
    )
    expect statuses.sorted() == [201, 401]
  })
}

test "an upgrade ends a token that was stored for the admin" {
  stored: Sql = "update account set token_hash = sha256('a second token for the admin')"
  with_stored(:without_admin_token_rule, [stored], () => {
    expect with_token("eve", "a second token for the admin").get("/queue").status() == 401
    expect database_refuses("update account set token_hash = sha256('another')")
  })
}

// ## Names and companies

fn try_adding(name: Str, company: Str) -> Reply {
  account = json.object().put("name", name).put("role", "customer").put("company", company)
  admin().post("/accounts", account.finish())
}

fn Person.can_copy_in(self, other: Person, path: Str = "/tickets") -> Bool {
  reply = @post(path, saying("Hello", cc: [other]))
  if reply.status() == 201 { return true }
  expect refused(reply) == "400 not_a_colleague"
  false
}

test "a blank name or company adds no account" {
  with_server(() => {
    before = admin().get("/accounts").body
    for name in [" ", "\u{3000}"] { expect refused_field(try_adding(name, "Acme")) == "name" }
    for company in [" ", "\u{a0}"] { expect refused_field(try_adding("Cy", company)) == "company" }
    expect admin().get("/accounts").body == before
    expect admin().post("/accounts", `{"name":"Cy","role":"customer","company":null}`).status()
      == 201
  })
}

test "a name that's refused says why" {
  with_server(() => {
    expect try_adding(" ", "Acme").text_at("error") == "name: can't be blank"
    expect try_adding("a".repeat(101), "Acme").text_at("error")
      == "name: must have 1 to 100 characters"
  })
}

test "a customer can't put a message in a stranger's list by copying them in" {
  with_server(() => {
    (ann, bo) =
      (customer("ann", each(some("Acme"), none)), customer("bo", each(some("Bolt"), none)))
    expect ann.post("/tickets", saying("Click here", cc: [bo])).status() == 400
    ticket = ann.open("Hello", cc: [ann]).ticket_id
    expect ann.post("/tickets/{ticket}/messages", saying("Click here", cc: [bo])).status() == 400
    expect bo.lists().is_empty()
  })
}

test "companies are compared exactly" {
  with_server(() => {
    (ann, bo) = (customer("ann", "Acme Ltd"), customer("bo", "Acme Ltd"))
    cy = customer("cy", " Acme Ltd")
    expect ann.can_copy_in(bo) and bo.can_copy_in(ann)
    expect not cy.can_copy_in(ann) and not cy.can_copy_in(bo)
  })
}

test "customers who were stored with a blank company keep their messages, but are strangers" {
  blank: Sql = """
    insert into account (name, role, company, token_hash) values
      (' ', 'customer', ' ', sha256('the stored token of account 2')),
      ('bo', 'customer', ' ', sha256('the stored token of account 3'));
    insert into ticket values (default);
    insert into message (ticket_id, kind, author_id, readers, body)
    values (1, 'question', 2, array[2, 3], 'No power')
    """

  with_stored(:without_excerpts, [blank], () => {
    ann = Person { id: 2, client: with_token("ann", "the stored token of account 2") }
    bo = Person { id: 3, client: with_token("bo", "the stored token of account 3") }
    for person in [ann, bo] { expect person.reads(1) == ["No power"] }
    expect admin().get("/accounts").json_at("items.1")
      == `{"id":2,"name":" ","role":"customer","company":" "}`
    expect admin().get("/queue").text_at("items.0.customer_name") == " "
    expect not ann.can_copy_in(bo)
  })
}

// Every kind of space: alone, with others, and before, inside and after a word.
fn spellings() -> List<Text> {
  spaces = helpers.every_space().map(space => "{space}")
  var found: List<Text> = ["", "A", spaces.join("")]
  for space in spaces {
    found.append([space, " {space}", "{space}A", "A{space}A", "A{space}"])
  }

  found
}

test "a name or a company is stored as it's given if it has a word, and is refused otherwise" {
  set_time_limit(120s)
  with_server(() => {
    for text in spellings() {
      if text.contains("A") {
        id = try_adding(text, text).int_at("id")
        expect test_db.rows(
          "select id from account where id = {id} and name = {text} and company = {text}"
        ).size == 1
      } else {
        expect refused_field(try_adding(text, "Acme")) == "name"
        expect refused_field(try_adding("Cy", text)) == "company"
      }
    }
  })
}

test "customers whose stored company is the same are colleagues exactly if it has a word" {
  set_time_limit(120s)
  with_server(() => {
    (ann, bo) = (customer("ann"), customer("bo"))
    for text in spellings() {
      expect not helpers.database_refuses("update account set company = {text}")
      ticket = ann.open("Hello", cc: [ann]).ticket_id
      for path in ["/tickets", "/tickets/{ticket}/messages"] {
        expect ann.can_copy_in(bo, path) == text.contains("A")
      }
    }
  })
}
