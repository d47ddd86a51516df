import keys
import server/scenarios { anonymous, start }
import ./school { add_person, admin_token, secretary, with_server, with_token }

with scenarios
with Keys, keys.KeyChecks = school.fake_keys()

test "only a secretary manages accounts" {
  with_server(() => {
    expect anonymous().get("/accounts").status() == 401
    for role in ["guardian", "teacher"] {
      client = add_person(role, role).client
      expect client.get("/accounts").status() == 403
      expect client.post("/accounts", `{"name":"me","role":"secretary"}`).status() == 403
      expect client.post("/accounts/1/token", "").status() == 403
    }

    expect secretary().get("/accounts").int_at("items.size") == 3
  })
}

test "a new token ends the last one" {
  with_server(() => {
    sam = add_person("sam", "secretary")
    expect sam.client.get("/accounts").status() == 200
    expect secretary().post("/accounts/{sam.id}/token", "").status() == 201
    expect sam.client.get("/accounts").status() == 401
  })
}

test "the admin's token isn't said to be replaced, since only its setting can end it" {
  with_server(() => {
    expect secretary().post("/accounts/1/token", "").text_at("code") == "token_is_a_setting"
    expect secretary().get("/accounts").status() == 200
  })
}

type Holder = admin | guardian | teacher | secretary  // in the order of their accounts
type Handover = new_token(Holder) | new_setting
type Handovers = List<Handover> where it.size <= 8

test "an account's latest token works, and no earlier one does" (handovers: Handovers) {
  with_server(() => {
    for holder in Holder.all[1..] { _ = add_person(holder.name, holder.name) }

    // Each account's tokens, oldest first.
    var issued = List.filled(Holder.all.size, List<Text>())
    issued[0].push(admin_token)
    var setting: Text = admin_token
    for turn, handover in handovers {
      match handover {
        :new_token(holder) => {
          reply = with_token("admin", setting).post("/accounts/{Int(holder) + 1}/token", "")
          if reply.status() == 201 { issued[Int(holder)].push(reply.text_at("token")) }
        }
        :new_setting => {
          setting = "{admin_token}, changed at turn {turn}"
          issued[0].push(setting)
          Keys.put("ADMIN_TOKEN", setting.bytes)
          start([])
        }
      }

      for tokens in issued {
        for at, token in tokens {
          status = with_token("holder", token).get("/requests").status()
          expect status == if at == tokens.size - 1 { 200 } else { 401 }
        }
      }
    }
  })
}
