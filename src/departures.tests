import keys
import server/scenarios
import ./school { add_family, add_trip, departure, lake, with_server }

with scenarios
with Keys, keys.KeyChecks = school.fake_keys()

test "the departure list shows who may go, and what the others lack" {
  with_server(() => {
    (cy, bo, ann) = (add_family("Cy"), add_family("Bo"), add_family("Ann"))
    trip = add_trip(lake, [cy.child, bo.child, ann.child])
    _ = cy.sign(trip, lake)
    _ = bo.sign(trip, lake.replace(`,"Swim"`, ""))
    expect departure(trip) == "Cy; Ann lacks 2027-05-03 Lake Bus Hike Swim; Bo lacks Swim"

    school.set_plan(trip, `{"activities":["Hike"]}`)
    expect departure(trip) == "Bo; Cy; Ann lacks 2027-05-03 Lake Bus Hike"
    school.edit_trip(trip, `{"children":[]}`)
    expect departure(trip) == ""
  })
}

test "the departure list is for staff" {
  with_server(() => {
    ann = add_family("Ann")
    path = "/trips/{add_trip(lake, [ann.child])}/departure"
    expect school.add_person("Tess", "teacher").client.get(path).status() == 200
    expect ann.client.get(path).status() == 403
  })
}

test "the departure list is sorted by class, and then by name" {
  with_server(() => {
    children = [("Ann", "4B"), ("Cy", "4A"), ("Bo", "4A")].map(
      ((name, class)) => school.add_child(name, [], class)
    )
    trip = add_trip(`{"dates":["2027-05-03"],"destinations":["Zoo"]}`, children)
    expect departure(trip).replace(" lacks 2027-05-03 Zoo", "") == "Bo; Cy; Ann"
  })
}

test "a part that a plan names twice is listed once, and the plan stays as it was typed" {
  with_server(() => {
    ann = add_family("Ann")
    trip = add_trip(lake, [ann.child])
    (typed, once) = (`["Swim","swim","Hike","Swim"]`, `["Swim","Hike"]`)
    school.set_plan(trip, "\{\"activities\":{typed}}")
    list = school.secretary().get("/trips/{trip}/departure")
    expect list.json_at("plan.activities") == typed
    expect list.json_at("not_cleared.0.missing.activities") == once
    expect ann.client.get("/requests").json_at("items.0.missing.activities") == once
    expect ann.client.get(ann.path(trip)).json_at("missing.activities") == once
    expect ann.sign(trip, `{"activities":["hike","SWIM"]}`).json_at("slips.0.covers.activities")
      == once
  })
}

test "the departure list keeps its order when it's read in several batches" {
  with_server(() => {
    families = ["Di", "Cy", "Bo", "Ann"].map(name => add_family(name))
    trip = add_trip(lake, families.map(family => family.child))
    for at, family in families {
      accepts = if at % 2 == 0 { lake } else { lake.replace(`,"Swim"`, "") }
      for _ in 0..70 { expect family.sign(trip, accepts).status() == 201 }
    }

    expect departure(trip) == "Bo; Di; Ann lacks Swim; Cy lacks Swim"
  })
}
