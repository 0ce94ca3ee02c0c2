// These tests run the real server beside an empty database, on a simulated network and clock.
import json
import keys { FakeKeys }
import server/db { Schema }
import server/scenarios { Reply, TestClient, anonymous, as_user }
import server/test_db

with scenarios

const admin_token: Str = "the admin's token for tests"

// The test database accepts any client, so its password is empty.
with Keys, KeyChecks =
  FakeKeys.with_keys([("DATABASE_URL", "".bytes), ("ADMIN_TOKEN", admin_token.bytes)])

fn with_server(scene: fn()) { test_db.run(main, database.Migrations.steps, scene) }

fn with_token(name: Str, token: Str) -> TestClient {
  as_user(name).with_header("authorization", "Bearer {token}")
}

fn admin() -> TestClient { with_token("admin", admin_token) }

data Person { id: Int, client: TestClient }

fn add_person(name: Str, role: Str) -> Person {
  id = admin()
    .post("/accounts", json.object().put("name", name).put("role", role).finish())
    .int_at("id")
  Person { id, client: with_token(name, admin().post("/accounts/{id}/token", "").text_at("token")) }
}

fn customer(name: Str) -> Person { add_person(name, "customer") }
fn agent(name: Str) -> Person { add_person(name, "agent") }

fn Person.get(self, path: Str) -> Reply { @client.get(path) }
fn Person.post(self, path: Str, body: Str) -> Reply { @client.post(path, body) }

// ## Accounts

test "the admin adds accounts, and a stranger can't" {
  with_server(() => {
    ann = `{"name":"ann","role":"customer"}`
    expect anonymous().post("/accounts", ann).status() == 401
    expect with_token("eve", "a guess at the admin's token").post("/accounts", ann).status() == 401
    expect admin().post("/accounts", `{"name":"ann","role":"queen"}`).status() == 400
    expect admin().post("/accounts", ann).int_at("id") == 2
  })
}

test "staff look accounts up, and only supervisors manage them" {
  with_server(() => {
    (ann, gil, sue) = (customer("ann"), agent("gil"), add_person("sue", "supervisor"))
    expect ann.get("/accounts").status() == 403
    expect gil.get("/accounts").json_at("items.1") == `{"id":2,"name":"ann","role":"customer"}`
    for person in [ann, gil] {
      expect person.post("/accounts", `{"name":"eve","role":"supervisor"}`).status() == 403
      expect person.post("/accounts/{sue.id}/token", "").status() == 403
    }

    expect sue.post("/accounts/99/token", "").status() == 404
    expect sue.post("/accounts/{gil.id}/token", "").status() == 201
    expect gil.get("/accounts").status() == 401  // A new token ends the last one.
  })
}
