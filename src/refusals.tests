import keys
import tasks
import server/scenarios { Reply }
import ./school {
  Family, add_anns_parents, add_family, add_person, add_trip, combine, divide, draft, lake,
  parts_at, pool, secretary, set_plan, with_server,
}

with scenarios
with Keys, keys.KeyChecks = school.fake_keys()

const swim: Str = `{"activities":["Swim"]}`
const all_of_lake: Str = "2027-05-03 Lake Bus Hike Swim"

// The secretary records a paper of this kind in the guardian's name.
fn enter_paper(family: Family, trip: Int, kind: Str, fields: Str) -> Reply {
  secretary().post("{family.path(trip)}/{kind}", "\{\"guardian_id\":{family.guardian},{fields}}")
}

fn count_refusals(family: Family, trip: Int) -> Int {
  secretary().get(family.path(trip)).int_at("refusals.size")
}

fn divided_into(trip: Int, drafts: [Text]) -> List<Int> {
  made = divide(trip, drafts)
  List.filled_by(drafts.size, at => made.int_at("trips.{at}.id"))
}

fn seat(family: Family, trip: Int) { school.edit_trip(trip, "\{\"children\":[{family.child}]}") }

// ## Recording

test "a refusal needs no slip, and the page lists them oldest first" {
  with_server(() => {
    (maria, tom) = add_anns_parents()
    trip = add_trip(lake.replace(`"Swim"`, `"Swim","SWIM"`), [tom.child])
    expect enter_paper(tom, trip, "refusals", "\"parts\":{swim}").status() == 201
    page = maria.refuse(trip)
    expect page.status() == 201 and page.body == tom.client.get(tom.path(trip)).body
    expect page.json_at("refusals.0")
      == `{"id":1,"trip_id":1,"guardian_id":3,"parts":{"dates":[],"destinations":[],`
        + `"transportation":[],"activities":["Swim"]},"recorded_by":1,"recorded_at":`
        + "{page.json_at("refusals.0.recorded_at")}}"
    expect parts_at(page, "refusals.1.parts") == all_of_lake
    expect page.int_at("refusals.1.recorded_by") == maria.guardian
    expect maria.withdraw(trip).text_at("code") == "never_accepted"
  })
}

test "a refusal fails as a slip does, or for a part that isn't in the plan, and saves nothing" {
  with_server(() => {
    (ann, bo, teacher) = (add_family("Ann"), add_family("Bo"), add_person("Tess", "teacher").client)
    (trip, without_ann) = (add_trip(lake, [ann.child, bo.child]), add_trip(lake, [bo.child]))
    replaced = add_trip(lake, [ann.child])
    expect combine([replaced, add_trip(pool, [])], lake).status() == 201
    in_anns_name = ",\"guardian_id\":{ann.guardian}"
    attempts: List<(scenarios.TestClient, Int, Str, Str, Int)> = [
      (bo.client, trip, swim, "", 404),
      (bo.client, trip, swim, in_anns_name, 404),
      (teacher, trip, swim, "", 403),
      (teacher, trip, swim, in_anns_name, 403),
      (secretary(), trip, swim, "", 403),
      (secretary(), without_ann, swim, in_anns_name, 404),
      (ann.client, replaced, swim, "", 409),
      (ann.client, trip, `{}`, "", 400),
      (ann.client, trip, `{"activities":[" "]}`, "", 400),
    ]

    for (client, id, named, more, status) in attempts {
      refusal = client.post("{ann.path(id)}/refusals", "\{\"parts\":{named}{more}}")
      slip = client.post("{ann.path(id)}/slips", "\{\"accepts\":{named}{more}}")
      expect refusal.status() == status and refusal.body == slip.body.replace("accepts", "parts")
    }

    unplanned = ann.refuse(trip, `{"destinations":["Swim"]}`)
    expect unplanned.status() == 409 and unplanned.text_at("code") == "not_in_plan"
    expect count_refusals(ann, trip) == 0
  })
}

test "a retry doesn't refuse twice, even if a reply is lost" {
  with_server(() => {
    var ann = add_family("Ann")
    ann.client = ann.client.with_header("idempotency-key", "k")
    trip = add_trip(lake, [ann.child])
    _ = simulate(only: [:lost_reply], () => ann.refuse(trip, swim))
    expect ann.refuse(trip, swim).status() == 201 and count_refusals(ann, trip) == 1
  })
}

test "a guardian makes at most 100 refusals for a child on one trip" {
  with_server(() => {
    (maria, tom) = add_anns_parents()
    trip = add_trip(lake, [tom.child])
    for _ in 0..99 { expect tom.refuse(trip, swim).status() == 201 }

    // Of three at once, one gets the last place.
    expect tasks.map_index(3, _ => tom.refuse(trip, swim).status()).sorted() == [201, 409, 409]
    expect tom.refuse(trip).text_at("code") == "too_many_refusals"
    expect maria.refuse(trip).status() == 201 and tom.sign(trip, lake).status() == 201
    expect tom.refuse(combine([trip, add_trip(pool, [])], lake).int_at("id")).status() == 201
  })
}

test "a refusal is listed for a half that the child wasn't on, and for no unrelated trip" {
  with_server(() => {
    ann = add_family("Ann")
    (with_ann, unrelated) = (draft(lake, [ann.child]), add_trip(lake, []))
    halves = divided_into(add_trip(lake, [ann.child]), [with_ann, with_ann, draft(lake, [])])
    expect ann.refuse(halves[0], swim).status() == 201
    for trip in [halves[2], unrelated] { seat(ann, trip) }
    expect (halves + [unrelated]).map(trip => count_refusals(ann, trip)) == [1, 0, 1, 0]
  })
}
