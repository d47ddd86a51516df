import keys
import server/scenarios
import ./school { add_family, add_trip, draft, lake, secretary, with_server }

with scenarios
with Keys, keys.KeyChecks = school.fake_keys()

test "an edit changes only what it names" {
  with_server(() => {
    ann = add_family("Ann")
    path = "/trips/{add_trip(lake, [ann.child, ann.child])}"
    edited = secretary().patch(path, `{"plan":{"transportation":["Train"]}}`)
    expect edited.json_at("plan") == lake.replace("Bus", "Train")
    expect edited.text_at("title") == "Outing" and edited.json_at("children") == "[1]"
    expect secretary().get(path).body == edited.body
  })
}

test "a bad trip or edit is refused, and nothing of it is saved" {
  with_server(() => {
    path = "/trips/{add_trip(lake, [add_family("Ann").child])}"
    before = secretary().get("/trips").body
    expect secretary().post("/trips", draft(`{}`, [])).status() == 400
    expect secretary().post("/trips", draft(lake, [99])).text_at("code") == "unknown_child"
    expect secretary().patch(path, `{"plan":{"dates":[]}}`).status() == 400
    expect secretary().patch(path, `{"plan":{"activites":["Dive"]}}`).status() == 400
    expect secretary().patch(path, `{"title":"New","children":[99]}`).status() == 400
    expect secretary().get("/trips").body == before
  })
}

test "a guardian sees their own child's trips, and not who else goes" {
  with_server(() => {
    (ann, bo) = (add_family("Ann"), add_family("Bo"))
    (both, only_bo) = (add_trip(lake, [ann.child, bo.child]), add_trip(lake, [bo.child]))
    expect ann.client.get("/trips").int_at("items.size") == 1
    expect ann.client.get("/trips/{both}").json_at("children") == "[{ann.child}]"
    expect ann.client.get("/trips/{only_bo}").status() == 404
    expect ann.client.patch("/trips/{both}", `{"title":"Mine"}`).status() == 403
  })
}

test "trips come in pages of 100, with the newest first" {
  with_server(() => {
    ann = add_family("Ann")
    ids = List.filled_by(101, _ => add_trip(lake, [ann.child])).reversed()
    expect school.ids_by_page(ann.client, "/trips?") == [copy ids[..100], [ids[100]]]
  })
}
