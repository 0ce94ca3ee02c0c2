// How much a customer may store.
import keys
import server/scenarios
import ./helpers { customer, database_refuses, saying, upload, with_server }

with scenarios
with Keys, keys.KeyChecks = helpers.test_keys()

test "a customer can't store more than their quota" {
  with_server(() => {
    (ann, bo) = (customer("ann"), customer("bo"))
    almost = (1 << 30) - 2048 - 7
    expect not database_refuses("update account set stored_bytes = {almost} where id = {ann.id}")
    expect ann.post("/tickets", saying("Look", files: [upload("a.txt", "1234")])).status() == 413
    expect ann.post("/tickets", saying("Look", files: [upload("a.txt", "123")])).status() == 201
    expect ann.post("/tickets", saying("?")).status() == 413
    expect ann.lists().size == 1 and bo.post("/tickets", saying("?")).status() == 201
  })
}
