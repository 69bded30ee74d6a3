import keys
import server/scenarios { anonymous }
import ./studio { add_person, producer, test_keys, with_new_token, with_server }

with scenarios
with Keys, keys.KeyChecks = test_keys()

test "the producer adds an account, and a stranger can't" {
  with_server(() => {
    expect producer().post("/accounts", `{"name":"Ann","role":"speaker"}`).int_at("id") == 2
    expect producer().post("/accounts", `{"name":"Ann","role":"owner"}`).status() == 400
    expect anonymous().post("/accounts", `{"name":"Ann","role":"speaker"}`).status() == 401
  })
}

test "staff list the accounts, and only producers change them" {
  with_server(() => {
    (ann, eve) = (add_person("Ann"), add_person("Eve", "editor"))
    expect eve.client.get("/accounts").json_at("items.1")
      == `{"id":2,"name":"Ann","role":"speaker"}`
    expect ann.client.get("/accounts").status() == 403
    for person in [ann, eve] {
      expect person.client.post("/accounts", `{"name":"Me","role":"producer"}`).status() == 403
      expect person.client.post("/accounts/2/token", "").status() == 403
    }

    expect add_person("Pat", "producer").client.post("/accounts/2/token", "").status() == 201
  })
}

test "a new token ends the last one" {
  with_server(() => {
    eve = add_person("Eve", "editor")
    expect producer().post("/accounts/{eve.id}/token", "").status() == 201
    expect eve.client.get("/accounts").status() == 401
    expect producer().post("/accounts/99/token", "").status() == 404
  })
}

test "a new token for account 1 ends the last one, but not ADMIN_TOKEN" {
  with_server(() => {
    (first, second) = (with_new_token("first", 1), with_new_token("second", 1))
    expect first.get("/accounts").status() == 401
    expect second.get("/accounts").status() == 200
    expect producer().get("/accounts").status() == 200
  })
}
