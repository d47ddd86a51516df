import keys
import tasks
import server/scenarios
import ./school {
  Family, add_family, add_person, add_trip, all_of_lake, correct_activity, draft, is_accepted, lake,
  secretary, set_plan, swim, with_activities, with_server, zoo,
}

with scenarios
with Keys, keys.KeyChecks = school.fake_keys()

fn signed_for_lake() -> (Family, Int) {
  ann = add_family("Ann")
  trip = add_trip(lake, [ann.child])
  expect ann.sign(trip, lake).status() == 201
  (ann, trip)
}

test "a part is withdrawn from every slip that has it, until it's signed for again" {
  with_server(() => {
    (ann, trip) = signed_for_lake()
    in_lower_case = swim.lower_ascii()
    _ = ann.sign(trip, in_lower_case)
    for _ in 0..2 { expect ann.withdraw(trip, in_lower_case).status() == 204 }
    expect ann.lacks(trip) == "Swim"

    status = ann.sign(trip, in_lower_case)
    expect status.json_at("cleared") == "true" and status.int_at("withdrawals.size") == 2
    expect school.parts_at(status, "withdrawals.0.parts") == "swim"
    expect status.is_time_near("withdrawals.0.recorded_at", 0s)
  })
}

test "an undo doesn't revive what was withdrawn while it was out of the plan" {
  with_server(() => {
    (ann, trip) = signed_for_lake()
    set_plan(trip, zoo)
    expect ann.withdraw(trip).status() == 204
    set_plan(trip, lake)
    expect ann.lacks(trip) == all_of_lake
  })
}

test "a guardian can withdraw while their child is off the roster" {
  with_server(() => {
    (ann, trip) = signed_for_lake()
    school.edit_trip(trip, `{"children":[]}`)
    expect ann.withdraw(trip, swim).status() == 204
    school.edit_trip(trip, "\{\"children\":[{ann.child}]}")
    expect ann.lacks(trip) == "Swim"
  })
}

test "a withdrawal of a misspelled part, or from the wrong trip, gets never_accepted" {
  with_server(() => {
    (ann, trip) = signed_for_lake()
    expect ann.withdraw(trip, `{"activities":["Hike","Swin"]}`).text_at("code") == "never_accepted"
    expect ann.withdraw(add_trip(lake, [ann.child])).text_at("code") == "never_accepted"
    expect ann.withdraw(trip, `{}`).status() == 400
    expect ann.lacks(trip) == ""
  })
}

test "each guardian withdraws only their own consent, or a secretary does for them" {
  with_server(() => {
    (ann, trip) = signed_for_lake()
    dad = add_person("Dad", "guardian")
    _ = secretary().patch("/children/{ann.child}", "\{\"guardians\":[{ann.guardian},{dad.id}]}")
    with_dad = Family { child: ann.child, guardian: dad.id, client: dad.client }
    _ = with_dad.sign(trip, lake)
    (path, for_first) = ("{ann.path(trip)}/withdrawals", "\{\"guardian_id\":{ann.guardian}}")
    expect with_dad.withdraw(trip).status() == 204
    expect dad.client.post(path, for_first).status() == 403
    expect ann.lacks(trip) == ""

    expect secretary().post(path, for_first).status() == 204
    expect ann.lacks(trip) == all_of_lake
  })
}

test "the database refuses to alter or delete a slip or a withdrawal" {
  with_server(() => {
    (ann, trip) = signed_for_lake()
    _ = ann.withdraw(trip, swim)
    _ = ann.sign(trip, zoo)
    before = secretary().get(ann.path(trip)).body
    expect not is_accepted("update slip set recorded_by = 1")
    expect not is_accepted("delete from slip")
    expect not is_accepted("update withdrawal set recorded_by = 1")
    expect not is_accepted("delete from withdrawal")

    // Other tables can be written this way, so it's the rules that refused those.
    expect is_accepted("update trip set title = 'Renamed'")
    expect secretary().get(ann.path(trip)).body == before
  })
}

test "past the limit on withdrawals, a guardian can still withdraw everything" {
  with_server(() => {
    (ann, trip) = signed_for_lake()
    for _ in 0..100 { expect ann.withdraw(trip, swim).status() == 204 }
    expect ann.withdraw(trip, swim).text_at("code") == "too_many_withdrawals"
    for _ in 0..2 { expect ann.withdraw(trip).status() == 204 }
    expect secretary().get(ann.path(trip)).int_at("withdrawals.size") == 101
    expect ann.lacks(trip) == all_of_lake
  })
}

test "if a slip races with a withdrawal, its reply shows which of them was the last word" {
  parts = each(none, some(swim))
  with_server(() => {
    (ann, trip) = signed_for_lake()
    replies = simulate(only: [], () => tasks.map_index(2, turn => {
      if turn == 0 { ann.sign(trip, lake) } else { ann.withdraw(trip, parts) }
    }))

    expect replies[0].json_at("cleared") == "true" and replies[1].status() == 204
    is_slip_last = replies[0].int_at("withdrawals.size") == 1
    expect (ann.lacks(trip) == "") == is_slip_last
  })
}

// ## Withdrawing everything, on one of several trips

// Ann's half, and then Ben's.
fn divided_from_ben(trip: Int, ann: Family) -> (Int, Int) {
  ben = add_family("Ben")
  school.edit_trip(trip, draft(lake, [ann.child, ben.child]))
  halves = school.divided_into(trip, [draft(lake, [ann.child]), draft(lake, [ben.child])])
  (halves[0], halves[1])
}

test "moving a child back doesn't undo a withdrawal of everything" {
  with_server(() => {
    (ann, unrelated) = signed_for_lake()
    (first, second) = divided_from_ben(add_trip(lake, []), ann)
    expect ann.sign(first, lake).status() == 201
    ann.move(first, second)
    expect ann.sign(second, lake).status() == 201 and ann.withdraw(second).status() == 204
    ann.move(second, first)
    expect ann.lacks(first) == all_of_lake and ann.lacks(unrelated) == ""
    expect school.asked_of(ann.client) == "Ann on {first}: {all_of_lake}"
  })
}

test "withdrawing everything reaches the other half, even if its own trip's slips are void already" {
  with_server(() => {
    (ann, trip) = signed_for_lake()
    expect ann.withdraw(trip).status() == 204
    (first, second) = divided_from_ben(trip, ann)
    expect ann.sign(first, lake).status() == 201
    ann.move(first, second)
    for _ in 0..3 { expect ann.withdraw(second).status() == 204 }
    ann.move(second, first)
    expect ann.lacks(first) == all_of_lake
    page = ann.sign(first, lake)
    expect page.json_at("cleared") == "true" and page.int_at("withdrawals.size") == 2
  })
}

test "withdrawing everything takes no part from the other half that couldn't have been named" {
  with_server(() => {
    ann = add_family("Ann")
    (first, second) = divided_from_ben(add_trip(lake, []), ann)
    expect ann.sign(first, lake).status() == 201
    ann.move(first, second)
    expect ann.sign(second, swim).status() == 201 and ann.withdraw(second).status() == 204
    expect ann.sign(second, lake).status() == 201
    ann.move(second, first)
    expect ann.lacks(first) == "Swim"
  })
}

test "withdrawing everything again takes from a slip for another trip that was signed in between" {
  with_server(() => {
    (ann, trip) = signed_for_lake()
    other = add_trip(lake, [ann.child])
    expect ann.withdraw(trip).status() == 204 and ann.sign(other, lake).status() == 201
    expect ann.withdraw(trip).status() == 204
    expect ann.lacks(school.combine([trip, other], lake).int_at("id")) == all_of_lake
  })
}

test "a withdrawal of everything is listed again after a correction, if another slip isn't void" {
  (has_another_trip, counts) = each((true, [1, 1, 2, 2]), (false, [1, 1, 1, 1]))
  with_server(() => {
    (maria, plan) = (school.add_anns_parents().0, with_activities(["Hike", "Swim"]))
    if has_another_trip {
      expect maria.sign(add_trip(plan, [maria.child]), plan).status() == 201
    }

    trip = add_trip(plan, [maria.child])
    expect maria.sign(trip, plan).status() == 201
    for turn, count in counts {
      if turn == 2 { correct_activity(trip, "Hike", "Walk") }
      expect maria.withdraw(trip).status() == 204
      expect maria.page(trip).int_at("withdrawals.size") == count
    }
  })
}

// ## On the child's page

test "a withdrawal lists its trip, then its heirs, and then their sources, nearest first" {
  with_server(() => {
    (ann, trip) = signed_for_lake()
    together = school.combine([add_trip(zoo, []), trip], lake).int_at("id")
    (first, second) = divided_from_ben(together, ann)
    expect ann.withdraw(first, swim).status() == 204 and ann.withdraw(trip).status() == 204
    page = ann.page(first)
    expect (trip, together, first, second) == (1, 3, 4, 5)
    expect page.json_at("withdrawals.0")
      == `{"id":2,"trip_ids":[4,3,1,2],"child_id":1,"guardian_id":2,"parts":{"dates":[],`
        + `"destinations":[],"transportation":[],"activities":["Swim"]},"recorded_by":2,`
        + "\"recorded_at\":{page.json_at("withdrawals.0.recorded_at")}}"
    expect page.json_at("withdrawals.1")
      == `{"id":3,"trip_ids":[1,3,4,5,2],"child_id":1,"guardian_id":2,"recorded_by":2,`
        + "\"recorded_at\":{page.json_at("withdrawals.1.recorded_at")}}"
  })
}
