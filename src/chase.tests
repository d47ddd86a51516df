import keys
import server/scenarios
import ./school {
  Family, add_anns_parents, add_child, add_person, add_trip, chase_list, lake, pool, secretary,
  set_plan, swim, with_server,
}

with scenarios
with Keys, keys.KeyChecks = school.fake_keys()

const nobody: Str = `{"items":[],"no_guardian":[]}`

test "the chase list has each guardian who's asked, and each child who has none" {
  with_server(() => {
    (maria, _) = add_anns_parents()
    (ben, zoe) = (add_child("Ben", [maria.guardian]), add_person("Zoe", "guardian"))
    cy = Family { child: add_child("Cy", [zoe.id]), guardian: zoe.id, client: zoe.client }
    trip = add_trip(lake, [maria.child, ben, cy.child, add_child("Dee", [])])
    _ = add_trip(pool, [maria.child])
    expect maria.sign(trip, lake).status() == 201 and cy.refuse(trip, swim).status() == 201
    set_plan(trip, `{"transportation":["Train"]}`)
    expect chase_list(trip) == [
      "Maria: Ann lacks Train, Ben lacks 2027-05-03 Lake Train Hike Swim",
      "Tom: Ann lacks Train",
      "Dee has no guardian",
    ]

    set_plan(trip, `{"activities":["Hike"]}`)
    expect chase_list(trip)[2] == "Zoe: Cy lacks 2027-05-03 Lake Train Hike"
    for other in [add_person("Tess", "teacher").client, maria.client] {
      expect other.get("/trips/{trip}/chase").status() == 403
    }
  })
}

test "guardians to chase are sorted by name and then id, staff included, and children by id" {
  with_server(() => {
    zoe = add_person("Zoe", "guardian").id
    (first_al, second_al) = (add_person("Al", "teacher").id, add_person("Al", "secretary").id)
    trip = add_trip(lake, [
      add_child("Di", [second_al, zoe], "4B"),
      add_child("Cy", [zoe, first_al]),
      add_child("Bo", [], "4B"),
      add_child("Ann", []),
    ])

    expect chase_list(trip).map(line => line.replace(" lacks 2027-05-03 Lake Bus Hike Swim", ""))
      == ["Al: Cy", "Al: Di", "Zoe: Di, Cy", "Bo has no guardian", "Ann has no guardian"]
    list = secretary().get("/trips/{trip}/chase")
    expect list.json_at("items.0.guardian") == `{"id":3,"name":"Al"}`
    expect list.json_at("no_guardian.0") == `{"id":3,"name":"Bo","class":"4B","guardians":[]}`
  })
}

test "nobody is chased for a trip that has ended or been replaced" {
  with_server(() => {
    (_, tom) = add_anns_parents()
    trip = add_trip(lake, [tom.child, add_child("Dee", [])])
    expect tom.enter_paper(trip, "refusals", "\"parts\":{swim}").status() == 201
    set_plan(trip, `{"dates":["2020-05-03"]}`)
    path = "/trips/{trip}/chase"
    expect secretary().get(path).body == nobody
    expect school.departure(trip)
      .starts_with("Ann lacks 2020-05-03 Lake Bus Hike Swim, refused Swim;")
    set_plan(trip, `{"activities":["Hike"]}`)
    expect secretary().get(path).body == nobody

    expect school.combine([trip, add_trip(pool, [tom.child])], lake).status() == 201
    for reply in [tom.refuse(trip), secretary().get(path)] {
      expect reply.status() == 409 and reply.text_at("code") == "trip_replaced"
    }

    expect secretary().get("/trips/99/chase").status() == 404
  })
}
