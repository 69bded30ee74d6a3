import keys
import server/scenarios { anonymous }
import ./studio { producer, test_keys, with_server }

with scenarios
with Keys, keys.KeyChecks = test_keys()

test "the producer adds an account, and a stranger can't" {
  with_server(() => {
    expect producer().post("/accounts", `{"name":"Ann","role":"speaker"}`).int_at("id") == 2
    expect producer().post("/accounts", `{"name":"Ann","role":"owner"}`).status() == 400
    expect anonymous().post("/accounts", `{"name":"Ann","role":"speaker"}`).status() == 401
  })
}
