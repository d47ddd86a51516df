// These find each route by themselves, including any that's added later.
import keys
import server/access_test { Customer }
import server/request_search
import server/scenarios
import ./school { add_family, add_trip, draft, lake, secretary, with_server }

with scenarios
with Keys, keys.KeyChecks = school.fake_keys()

fn set_up_family(name: Str) -> Customer {
  (family, teacher) = (add_family(name), school.add_person("{name}'s teacher", "teacher").client)
  plan = lake.replace("Lake", "{name}'s lake")
  children = [family.child, school.add_child("{name}'s twin", [family.guardian])]
  sources = [add_trip(plan, children), add_trip(plan, children)]
  combined = school.combine(sources, plan).int_at("id")
  halves = school.divide(combined, [draft(plan, children), draft(plan, children)])
  trip = halves.int_at("trips.0.id")
  school.set_plan(trip, plan)
  signer = "\"guardian_id\":{family.guardian}"
  _ = family.client.post("{family.path(trip)}/slips", "\{\"accepts\":{plan},{signer}}")
  _ = family.client.post("{family.path(trip)}/withdrawals", "\{\"parts\":{plan},{signer}}")
  _ = family.client.get(family.path(trip))
  _ = family.client.get("/trips?after={family.client.get("/trips?limit=1").text_at("next")}")
  Customer {
    people: [family.client],
    staff: [secretary(), teacher],
    staff_only: [
      "/accounts/*",
      "POST /children",
      "PATCH /children/:id",
      "POST /trips",
      "PATCH /trips/:id",
      "POST /trips/combine",
      "POST /trips/:id/divide",
      "GET /trips/:id/departure",
    ],
    refused: [(teacher, "POST PUT PATCH DELETE /*")],
  }
}

test "each route keeps families apart" {
  set_time_limit(5m)
  access_test.run(with_server, set_up_family)
}

test "no request makes the server fail" (seed: request_search.Seed) {
  set_time_limit(5m)
  request_search.run(with_server, seed, requests: 200, name => {
    family = set_up_family(name)
    Customer { people: family.staff + family.people }
  })
}
