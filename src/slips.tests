import keys
import tasks
import server/scenarios
import ./school {
  Family, add_family, add_person, add_trip, all_of_lake, lake, parts_at, secretary, set_plan, swim,
  with_activities, with_server, zoo,
}

with scenarios
with Keys, keys.KeyChecks = school.fake_keys()

test "after an edit, a guardian signs for the differences alone" {
  with_server(() => {
    ann = add_family("Ann")
    trip = add_trip(lake, [ann.child])
    expect ann.lacks(trip) == all_of_lake
    expect ann.sign(trip, lake).json_at("cleared") == "true"

    set_plan(trip, `{"transportation":["Train"],"activities":["hike","Swim","Row"]}`)
    expect ann.lacks(trip) == "Train Row"
    status = ann.sign(trip, ann.page(trip).json_at("missing"))
    expect status.json_at("cleared") == "true"
    expect parts_at(status, "slips.0.covers") == "2027-05-03 Lake hike Swim"
    expect parts_at(status, "slips.1.covers") == "Train Row"
  })
}

test "dropping an activity voids nothing, and undoing a change revives the slip" {
  with_server(() => {
    ann = add_family("Ann")
    trip = add_trip(lake, [ann.child])
    _ = ann.sign(trip, lake)
    set_plan(trip, `{"activities":[]}`)
    expect ann.lacks(trip) == ""

    set_plan(trip, zoo.replace("Bus", "Train"))
    expect ann.page(trip).json_at("slips.0.counts") == "false"
    set_plan(trip, lake)
    expect ann.page(trip).json_at("slips.0.counts") == "true"
    expect ann.lacks(trip) == ""
  })
}

test "a slip doesn't count for a sibling, or for an unrelated trip" {
  with_server(() => {
    ann = add_family("Ann")
    twin = school.Family { ..ann, child: school.add_child("Twin", [ann.guardian]) }
    (trip, other) = (add_trip(lake, [ann.child, twin.child]), add_trip(lake, [ann.child]))
    _ = ann.sign(trip, lake)
    expect twin.lacks(trip) == all_of_lake and ann.lacks(other) == all_of_lake
    expect twin.sign(other, lake).status() == 404
  })
}

test "only the guardian signs, or a secretary in their name" {
  with_server(() => {
    (ann, bo, teacher) = (add_family("Ann"), add_family("Bo"), add_person("Tess", "teacher").client)
    trip = add_trip(lake, [ann.child, bo.child])
    path = "{ann.path(trip)}/slips"
    in_own_name = "\{\"accepts\":{lake}}"
    on_paper = "\{\"accepts\":{lake},\"guardian_id\":{ann.guardian}}"
    expect bo.client.post(path, in_own_name).status() == 404
    expect bo.client.post(path, on_paper).status() == 404
    expect teacher.post(path, in_own_name).text_at("code") == "not_guardian"
    expect teacher.post(path, on_paper).text_at("code") == "not_secretary"
    expect secretary().post(path, in_own_name).text_at("code") == "not_guardian"
    expect ann.lacks(trip) == all_of_lake

    status = secretary().post(path, on_paper)
    expect status.int_at("slips.0.guardian_id") == ann.guardian
    expect status.int_at("slips.0.recorded_by") == 1 and ann.lacks(trip) == ""
  })
}

test "a slip counts only while its signer is the child's guardian" {
  with_server(() => {
    ann = add_family("Ann")
    trip = add_trip(lake, [ann.child])
    _ = ann.sign(trip, lake)
    _ = secretary().patch("/children/{ann.child}", `{"guardians":[1]}`)
    expect ann.lacks(trip) == all_of_lake and ann.sign(trip, lake).status() == 404
    _ = secretary().patch("/children/{ann.child}", "\{\"guardians\":[{ann.guardian}]}")
    expect ann.lacks(trip) == ""
  })
}

test "an edit that races with a signature isn't accepted by it" {
  with_server(() => {
    ann = add_family("Ann")
    trip = add_trip(lake, [ann.child])
    _ = tasks.map_index(2, turn => {
      if turn == 0 { set_plan(trip, `{"activities":["Dive"]}`) } else { _ = ann.sign(trip, lake) }
    })

    expect ann.lacks(trip) == "Dive"
  })
}

test "a retry doesn't sign twice, even if a reply is lost" {
  with_server(() => {
    var ann = add_family("Ann")
    ann.client = ann.client.with_header("idempotency-key", "k")
    trip = add_trip(lake, [ann.child])
    _ = simulate(only: [:lost_reply], () => ann.sign(trip, lake))
    expect ann.sign(trip, lake).status() == 201
    expect secretary().get(ann.path(trip)).int_at("slips.size") == 1
  })
}

test "a retried slip gets its first reply, even if its sender is no longer the child's guardian" {
  with_server(() => {
    (maria, plan) = (school.add_anns_parents().0, with_activities(["Hike", "Swim"]))
    with_key = Family { ..maria, client: maria.client.with_header("idempotency-key", "k") }
    trip = add_trip(plan, [maria.child])
    first = with_key.sign(trip, plan)
    school.set_guardians(maria.child, [])
    again = with_key.sign(trip, plan)
    expect first.status() == 201 and again.status() == 201 and again.body == first.body
    expect maria.sign(trip, plan).status() == 404
    expect secretary().get(maria.path(trip)).int_at("slips.size") == 1
    expect maria.lacks(trip) == "2030-05-03 Lake Bus Hike Swim"
  })
}

test "a guardian signs at most 100 slips for a child and a trip" {
  with_server(() => {
    ann = add_family("Ann")
    trip = add_trip(lake, [ann.child])
    for _ in 0..100 {
      expect ann.sign(trip, `{"activities":["Hike"]}`).status() == 201
    }

    expect ann.sign(trip, lake).text_at("code") == "too_many_slips"
  })
}

test "a slip that races with its signer's removal is saved or refused, and clears nobody" {
  with_server(() => {
    ann = add_family("Ann")
    trip = add_trip(lake, [ann.child])
    statuses = simulate(only: [], () => tasks.map_index(2, turn => {
      if turn == 0 { return ann.sign(trip, lake).status() }
      secretary().patch("/children/{ann.child}", `{"guardians":[]}`).status()
    }))

    saved = secretary().get(ann.path(trip)).int_at("slips.size")
    expect statuses == [if saved == 1 { 201 } else { 404 }, 200]
    expect ann.lacks(trip) == all_of_lake
  })
}

// ## Paper slips that come after a withdrawal

test "a paper slip for a withdrawn part is refused, until the secretary says it was signed again" {
  with_server(() => {
    ann = add_family("Ann")
    trip = add_trip(lake, [ann.child])
    expect ann.sign(trip, lake).status() == 201 and ann.withdraw(trip, swim).status() == 204

    refused = ann.enter_slip(trip, lake)
    expect refused.status() == 409 and refused.text_at("code") == "was_withdrawn"
    expect refused.text_at("error").contains("Swim") and not refused.contains("Hike")
    expect secretary().get(ann.path(trip)).int_at("slips.size") == 1 and ann.lacks(trip) == "Swim"

    expect ann.enter_slip(trip, `{"activities":["Hike"]}`).status() == 201
    expect ann.enter_slip(trip, lake, signed_again: false).status() == 409
    for _ in 0..2 {
      expect ann.enter_slip(trip, lake, signed_again: true).json_at("cleared") == "true"
    }

    expect ann.enter_slip(trip, lake).status() == 201
  })
}

test "was_withdrawn names every withdrawn part, however many there are and however long" {
  with_server(() => {
    ann = add_family("Ann")
    trip = add_trip(lake, [ann.child])
    names = List.filled_by(50, n => "\"\\\{parts}{n.zero_pad(3)}{"é".repeat(94)}")
    accepts = json.object().put("dates", ["2031-01-02"]).put("activities", names).finish()
    expect ann.sign(trip, accepts).status() == 201 and ann.withdraw(trip).status() == 204
    message = ann.enter_slip(trip, accepts).text_at("error")
    expect message.contains("2031-01-02") and names.all(name => message.contains(name))
  })
}

test "a secretary's slip for their own child needs no signed_again" {
  with_server(() => {
    own = Family { child: school.add_child("Sam", [1]), guardian: 1, client: secretary() }
    trip = add_trip(lake, [own.child])
    expect own.sign(trip, lake).status() == 201 and own.withdraw(trip, swim).status() == 204
    expect own.enter_slip(trip, lake).json_at("cleared") == "true"
  })
}

test "a paper slip that races with a withdrawal never overrides it" {
  with_server(() => {
    ann = add_family("Ann")
    trip = add_trip(lake, [ann.child])
    expect ann.sign(trip, lake).status() == 201
    statuses = simulate(only: [], () => tasks.map_index(2, turn => {
      if turn == 0 {
        ann.enter_slip(trip, lake).status()
      } else {
        ann.withdraw(trip, swim).status()
      }
    }))

    saved = secretary().get(ann.path(trip)).int_at("slips.size")
    expect statuses == [if saved == 2 { 201 } else { 409 }, 204]
    expect ann.lacks(trip) == "Swim"
  })
}
