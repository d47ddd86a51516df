// Helpers for the tests that run the real server beside an empty database, on a simulated network
// and clock. That clock starts on 2027-03-01.
import error
import json
import keys { FakeKeys }
import sql
import server/db { Schema }
import server/scenarios { Reply, TestClient, as_user }
import server/test_db
import ./database
import ./main

pub const admin_token: Str = "the admin's token for tests"

// The test database accepts any client, so its password is empty.
pub fn fake_keys() -> FakeKeys {
  FakeKeys.with_keys([("DATABASE_URL", "".bytes), ("ADMIN_TOKEN", admin_token.bytes)])
}

pub fn with_server(scene: fn()) { test_db.run(main.main, database.Migrations.steps, scene) }

// Sends a plain statement to the server's database, as another program might.
pub fn is_accepted(statement: sql.Statement) -> Bool {
  with db.Pool = db.new_pool(), db.Db = test_db.of_scene() {
    db.transaction(tx => tx.execute(statement)) catch error.Error { status: 500, .. } {
      return false
    }
  }

  true
}

pub fn with_token(name: Str, token: Str) -> TestClient {
  as_user(name).with_header("authorization", "Bearer {token}")
}

pub fn secretary() -> TestClient { with_token("secretary", admin_token) }

pub data Person { id: Int, client: TestClient }

pub fn add_person(name: Str, role: Str) -> Person {
  body = json.object().put("name", name).put("role", role).finish()
  id = secretary().post("/accounts", body).int_at("id")
  token = secretary().post("/accounts/{id}/token", "").text_at("token")
  Person { id, client: with_token(name, token) }
}

pub fn add_child(name: Str, guardians: [Int], class: Str = "4A") -> Int {
  body = json.object().put("name", name).put("class", class).put("guardians", guardians).finish()
  secretary().post("/children", body).int_at("id")
}

pub fn set_guardians(child: Int, guardians: [Int]) {
  body = json.object().put("guardians", guardians).finish()
  expect secretary().patch("/children/{child}", body).status() == 200
}

// A child and one of their guardians.
pub data Family { child: Int, guardian: Int, client: TestClient }

pub fn add_family(name: Str) -> Family {
  guardian = add_person("{name}'s guardian", "guardian")
  Family { child: add_child(name, [guardian.id]), guardian: guardian.id, client: guardian.client }
}

// Ann, with her mother Maria and with her father Tom.
pub fn add_anns_parents() -> (Family, Family) {
  (maria, tom) = (add_person("Maria", "guardian"), add_person("Tom", "guardian"))
  child = add_child("Ann", [maria.id, tom.id])
  (
    Family { child, guardian: maria.id, client: maria.client },
    Family { child, guardian: tom.id, client: tom.client },
  )
}

// Two plans that share only the bus.
pub const lake: Str = `{"dates":["2027-05-03"],"destinations":["Lake"],"transportation":["Bus"],`
  + `"activities":["Hike","Swim"]}`

pub const zoo: Str = `{"dates":["2027-05-10"],"destinations":["Zoo"],"transportation":["Bus"],`
  + `"activities":["Tour"]}`

// This one shares the swimming with the lake too.
pub const pool: Str = `{"dates":["2027-05-10"],"destinations":["Pool"],"transportation":["Bus"],`
  + `"activities":["Swim"]}`

pub const swim: Str = `{"activities":["Swim"]}`

// What a child lacks for the lake if they have no consent at all.
pub const all_of_lake: Str = "2027-05-03 Lake Bus Hike Swim"

// A plan for the lake on a later day.
pub fn with_activities(names: [Str]) -> Text {
  json.object()
    .put("dates", ["2030-05-03"])
    .put("destinations", ["Lake"])
    .put("transportation", ["Bus"])
    .put("activities", names.map(name => "{name}"))
    .finish()
}

pub fn draft(plan: Str, children: [Int]) -> Text {
  "\{\"title\":\"Outing\",\"plan\":{plan},\"children\":{json.encode(children)}}"
}

pub fn resuming(earlier: Int, plan: Str, children: [Int]) -> Text {
  "\{\"resumes\":{earlier},{draft(plan, children)[1..]}"
}

pub fn add_trip(plan: Str, children: [Int]) -> Int {
  secretary().post("/trips", draft(plan, children)).int_at("id")
}

pub fn edit_trip(trip: Int, changes: Str) {
  expect secretary().patch("/trips/{trip}", changes).status() == 200
}

pub fn set_plan(trip: Int, changes: Str) { edit_trip(trip, "\{\"plan\":{changes}}") }

// Puts the child on a trip's roster, or takes them off it.
pub fn Family.seat(self, trip: Int, is_seated: Bool = true) {
  var roster = json.decode<List<Int>>(secretary().get("/trips/{trip}").json_at("children"))
  roster.retain(child => child != @child)
  if is_seated { roster.push(@child) }
  edit_trip(trip, json.object().put("children", roster).finish())
}

pub fn Family.move(self, from: Int, to: Int) {
  @seat(from, false)
  @seat(to)
}

pub fn Family.path(self, trip: Int) -> Text { "/trips/{trip}/children/{@child}" }

pub fn Family.sign(self, trip: Int, accepts: Str) -> Reply {
  @client.post("{@path(trip)}/slips", "\{\"accepts\":{accepts}}")
}

// The child's page, as their guardian sees it.
pub fn Family.page(self, trip: Int) -> Reply { @client.get(@path(trip)) }

// The secretary records a paper of this kind in the guardian's name.
pub fn Family.enter_paper(self, trip: Int, kind: Str, fields: Str) -> Reply {
  secretary().post("{@path(trip)}/{kind}", "\{\"guardian_id\":{@guardian},{fields}}")
}

pub fn Family.enter_slip(self, trip: Int, accepts: Str, signed_again: Bool? = none) -> Reply {
  answer = if signed_again is some(is_so) { ",\"signed_again\":{is_so}" } else { "" }
  @enter_paper(trip, "slips", "\"accepts\":{accepts}{answer}")
}

// The ids on each page of a list, following its `next`. `path` ends in ? or &.
pub fn ids_by_page(client: TestClient, path: Str) -> List<List<Int>> {
  var pages = List<List<Int>>(), query = ""
  loop {
    page = client.get("{path}{query}")
    pages.push(List.filled_by(page.int_at("items.size"), i => page.int_at("items.{i}.id")))
    next = json.parse(page.body).at("next").opt_text() else return pages
    query = "after={next}"
  }
}

// The parts at `path` in a reply, as in "2027-05-03 Lake Bus".
pub fn parts_at(reply: Reply, path: Str) -> Text {
  ["dates", "destinations", "transportation", "activities"]
    .flat_map(kind => json.decode<List<Text>>(reply.json_at("{path}.{kind}")))
    .join(" ")
}

// What the child lacks for a trip, which is "" just if they're cleared.
pub fn Family.lacks(self, trip: Int) -> Text {
  status = secretary().get(@path(trip))
  missing = parts_at(status, "missing")
  expect status.json_at("cleared") == "{missing.is_empty()}"
  missing
}

pub fn Family.refused(self, trip: Int) -> Text { parts_at(@page(trip), "refused") }

// A trip's departure list, as in "Ann; Bo lacks Swim; Cy lacks Bus Swim, refused Swim".
pub fn departure(trip: Int) -> Text {
  list = secretary().get("/trips/{trip}/departure")
  cleared = List.filled_by(list.int_at("cleared.size"), i => list.text_at("cleared.{i}.name"))
  others = List.filled_by(list.int_at("not_cleared.size"), i => {
    name = list.text_at("not_cleared.{i}.child.name")
    line = "{name} lacks {parts_at(list, "not_cleared.{i}.missing")}"
    refused = parts_at(list, "not_cleared.{i}.refused")
    if refused.is_empty() { line } else { "{line}, refused {refused}" }
  })

  (cleared + others).join("; ")
}

fn naming(parts: Str?) -> Text {
  if parts is some(named) { "\{\"parts\":{named}}" } else { "\{}" }
}

pub fn Family.withdraw(self, trip: Int, parts: Str? = none) -> Reply {
  @client.post("{@path(trip)}/withdrawals", naming(parts))
}

pub fn Family.refuse(self, trip: Int, parts: Str? = none) -> Reply {
  @client.post("{@path(trip)}/refusals", naming(parts))
}

pub fn combine(trips: [Int], plan: Str) -> Reply {
  body = "\{\"trips\":{json.encode(trips)},\"title\":\"Together\",\"plan\":{plan}}"
  secretary().post("/trips/combine", body)
}

pub fn divide(trip: Int, drafts: [Text]) -> Reply {
  secretary().post("/trips/{trip}/divide", "\{\"into\":[{drafts.join(",")}]}")
}

// The ids of the new trips.
pub fn divided_into(trip: Int, drafts: [Text]) -> List<Int> {
  made = divide(trip, drafts)
  List.filled_by(drafts.size, at => made.int_at("trips.{at}.id"))
}

// What a guardian is asked for, as in "Ann on 1: Swim; Bo on 2: Bus".
pub fn asked_of(client: TestClient) -> Text {
  list = client.get("/requests")
  List
    .filled_by(list.int_at("items.size"), i => {
      (name, trip) = (list.text_at("items.{i}.child.name"), list.int_at("items.{i}.trip_id"))
      "{name} on {trip}: {parts_at(list, "items.{i}.missing")}"
    })
    .join("; ")
}

// A line for each guardian, as in "Maria: Ann lacks Swim, Bo lacks Bus", and then for each child
// who has none.
pub fn chase_list(trip: Int) -> List<Text> {
  list = secretary().get("/trips/{trip}/chase")
  guardians = List.filled_by(list.int_at("items.size"), i => {
    children = List.filled_by(list.int_at("items.{i}.children.size"), j => {
      entry = "items.{i}.children.{j}"
      "{list.text_at("{entry}.child.name")} lacks {parts_at(list, "{entry}.missing")}"
    })

    "{list.text_at("items.{i}.guardian.name")}: {children.join(", ")}"
  })

  guardians + List.filled_by(list.int_at("no_guardian.size"), i => {
    "{list.text_at("no_guardian.{i}.name")} has no guardian"
  })
}

pub fn correct(trip: Int, kind: Str, from: Str, to: Str) -> Reply {
  body = json.object().put("kind", kind).put("from", from).put("to", to).finish()
  secretary().post("/trips/{trip}/corrections", body)
}

pub fn correct_activity(trip: Int, from: Str, to: Str) {
  expect correct(trip, "activities", from, to).status() == 200
}

// The corrections on a child's page, as in "Tuor to Tour; Buss to Bus".
pub fn corrections_on(page: Reply) -> Text {
  List
    .filled_by(page.int_at("corrections.size"), i => {
      "{page.text_at("corrections.{i}.from")} to {page.text_at("corrections.{i}.to")}"
    })
    .join("; ")
}
