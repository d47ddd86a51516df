import keys
import server/scenarios { anonymous }
import ./school { add_person, secretary, with_server }

with scenarios
with Keys, keys.KeyChecks = school.fake_keys()

test "only a secretary manages accounts" {
  with_server(() => {
    expect anonymous().get("/accounts").status() == 401
    for role in ["guardian", "teacher"] {
      client = add_person(role, role).client
      expect client.get("/accounts").status() == 403
      expect client.post("/accounts", `{"name":"me","role":"secretary"}`).status() == 403
      expect client.post("/accounts/1/token", "").status() == 403
    }

    expect secretary().get("/accounts").int_at("items.size") == 3
  })
}

test "a new token ends the last one" {
  with_server(() => {
    sam = add_person("sam", "secretary")
    expect sam.client.get("/accounts").status() == 200
    expect secretary().post("/accounts/{sam.id}/token", "").status() == 201
    expect sam.client.get("/accounts").status() == 401
  })
}

test "the admin's token isn't said to be replaced, since only its setting can end it" {
  with_server(() => {
    expect secretary().post("/accounts/1/token", "").status() == 409
    expect secretary().get("/accounts").status() == 200
  })
}
