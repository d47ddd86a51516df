// These find each route by themselves, including any that's added later.
import keys
import server/access_test { Customer }
import server/request_search
import server/scenarios
import server/two_worlds
import ./school { add_family, add_trip, draft, lake, secretary, with_server, zoo }

with scenarios
with Keys, keys.KeyChecks = school.fake_keys()

fn set_up_family(name: Str) -> Customer {
  (family, teacher) = (add_family(name), school.add_person("{name}'s teacher", "teacher").client)
  plan = lake.replace("Lake", "{name}'s lake")
  children = [family.child, school.add_child("{name}'s twin", [family.guardian])]
  sources = [add_trip(plan, children), add_trip(plan, children)]
  combined = school.combine(sources, plan).int_at("id")
  halves = school.divide(combined, sources.map(source => school.resuming(source, plan, children)))
  trip = halves.int_at("trips.0.id")
  _ = school.correct(trip, "destinations", "{name}'s lake", "{name}'s pond")
  _ = school.correct(trip, "transportation", "Bus", "Coach")
  _ = school.correct(trip, "activities", "Hike", "Hike")
  school.set_plan(trip, plan)
  signer = "\"guardian_id\":{family.guardian}"
  _ = family.client.post(
    "{family.path(trip)}/slips",
    "\{\"accepts\":{plan},{signer},\"signed_again\":true}",
  )
  _ = family.client.post(
    "{family.path(trip)}/slips",
    "\{\"accepts\":{plan},{signer},\"signed_again\":false}",
  )
  _ = family.client.post("{family.path(trip)}/withdrawals", "\{\"parts\":{plan},{signer}}")
  _ = family.client.post("{family.path(trip)}/refusals", "\{\"parts\":{plan},{signer}}")
  _ = family.client.get(family.path(trip))
  _ = family.client.get("/trips?after={family.client.get("/trips?limit=1").text_at("next")}")
  Customer {
    people: [family.client],
    staff: [secretary(), teacher],
    staff_only: [
      "/accounts/*",
      "POST /children",
      "PATCH /children/:id",
      "POST /trips",
      "PATCH /trips/:id",
      "POST /trips/:id/corrections",
      "POST /trips/combine",
      "POST /trips/:id/divide",
      "GET /trips/:id/departure",
      "GET /trips/:id/chase",
    ],
    refused: [(teacher, "POST PUT PATCH DELETE /*"), (teacher, "GET /trips/:id/chase")],
  }
}

test "each route keeps families apart" {
  set_time_limit(5m)
  access_test.run(with_server, set_up_family)
}

test "no request makes the server fail" (seed: request_search.Seed) {
  set_time_limit(5m)
  request_search.run(with_server, seed, requests: 200, name => {
    family = set_up_family(name)
    Customer { people: family.staff + family.people }
  })
}

// Papers of all kinds are numbered from one sequence, so both worlds record one for Bo.
type Secret =
  | where_bo_goes
  | who_bo_is
  | what_is_accepted
  | whether_it_is_withdrawn
  | whether_it_is_refused

test "nothing that a guardian is sent depends on another family's child" {
  set_time_limit(5m)
  secret = each(Secret.all)
  two_worlds.run(with_server, worlds => {
    (ann, bo) = (add_family("Ann"), add_family("Bo"))
    (first, second) = (add_trip(lake, [ann.child]), add_trip(zoo, [bo.child]))
    _ = ann.sign(first, lake)
    _ = bo.sign(second, zoo)
    trip = school.combine([first, second], lake).int_at("id")
    outsiders = [ann.client]
    _ = match secret {
      :where_bo_goes => worlds.secretly(bo.client, outsiders, () => {
        secretary().patch("/trips/{trip}", "\{\"children\":[{ann.child}]}")
      })
      :who_bo_is => worlds.secretly(bo.client, outsiders, () => {
        secretary().patch("/children/{bo.child}", `{"name":"Bob","class":"5B","guardians":[1,3]}`)
      })
      :what_is_accepted => worlds.secretly_either(
        bo.client,
        outsiders,
        () => bo.sign(trip, lake),
        () => bo.sign(trip, zoo),
      )
      :whether_it_is_withdrawn => worlds.secretly_either(
        bo.client,
        outsiders,
        () => bo.withdraw(trip),
        () => bo.sign(trip, lake),
      )
      :whether_it_is_refused => worlds.secretly_either(
        bo.client,
        outsiders,
        () => bo.refuse(trip),
        () => bo.sign(trip, lake),
      )
    }

    // Ann's guardian pries, in their own name and in that of Bo's.
    for id in [first, second, trip] {
      _ = ann.client.get(bo.path(id))
      for guardian in [ann.guardian, bo.guardian] {
        signer = "\"guardian_id\":{guardian}"
        _ = ann.client.post("{bo.path(id)}/slips", "\{\"accepts\":{lake},{signer}}")
        _ = ann.client.post("{bo.path(id)}/withdrawals", "\{\"parts\":{lake},{signer}}")
        _ = ann.client.post("{bo.path(id)}/refusals", "\{\"parts\":{lake},{signer}}")
      }
    }

    worlds.also_get([
      ann.path(trip),
      bo.path(trip),
      "/children?class=5B",
      "/children?limit=1",
      "/trips?limit=1",
    ])
  })
}
