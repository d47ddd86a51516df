import json
import keys
import server/scenarios
import ./school { add_family, add_person, secretary, with_server }

with scenarios
with Keys, keys.KeyChecks = school.fake_keys()

test "staff see every child, and a guardian only their own" {
  with_server(() => {
    (ann, teacher) = (add_family("Ann"), add_person("Tess", "teacher").client)
    _ = school.add_child("Bo", [], "4B")
    expect teacher.get("/children").int_at("items.size") == 2
    expect teacher.get("/children?class=4B").json_at("items")
      == `[{"id":2,"name":"Bo","class":"4B","guardians":[]}]`
    expect ann.client.get("/children").json_at("items")
      == `[{"id":1,"name":"Ann","class":"4A","guardians":[2]}]`
  })
}

test "only a secretary says who a child's guardians are" {
  with_server(() => {
    (ann, teacher) = (add_family("Ann"), add_person("Tess", "teacher").client)
    path = "/children/{ann.child}"
    expect ann.client.patch(path, `{"guardians":[]}`).status() == 403
    expect teacher.patch(path, `{"guardians":[]}`).status() == 403
    expect secretary().patch(path, `{"guardians":[99]}`).text_at("code") == "unknown_guardian"
    expect secretary().patch(path, `{"class":"5A"}`).json_at("guardians") == "[2]"
    expect secretary().patch(path, `{"guardians":[3,3]}`).body
      == `{"id":1,"name":"Ann","class":"5A","guardians":[3]}`
    expect ann.client.get("/children").int_at("items.size") == 0
  })
}

test "a child has up to 10 guardians" {
  with_server(() => {
    adults = List.filled_by(11, i => add_person("Adult {i}", "guardian").id)
    path = "/children/{school.add_child("Ann", adults[..10])}"
    expect secretary().patch(path, json.object().put("guardians", adults).finish()).status() == 400
    expect secretary().get("/children").int_at("items.0.guardians.size") == 10
  })
}

test "children come in pages of 100, with the lowest ids first, and the class filter is exact" {
  with_server(() => {
    maria = add_person("Maria", "guardian")
    ids = List.filled_by(101, _ => school.add_child("Ann", [maria.id], "4A"))
    expect school.ids_by_page(maria.client, "/children?class=4A&") == [copy ids[..100], [ids[100]]]
    expect school.ids_by_page(maria.client, "/children?class=4a&") == [[]]
  })
}
