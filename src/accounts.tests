// What becomes of a token once it's been replaced.
import keys
import server/scenarios
import ./helpers { add_person, admin, with_server }

with scenarios
with Keys, keys.KeyChecks = helpers.test_keys()

test "the admin's token is a setting, so no request replaces it" {
  with_server(() => {
    refusal = add_person("sue", "supervisor").post("/accounts/1/token", "")
    expect refusal.status() == 409 and refusal.text_at("code") == "admin_token"
    expect admin().get("/queue").status() == 200
  })
}
