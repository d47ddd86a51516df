import keys
import tasks
import server/scenarios
import ./school {
  Family, add_family, add_trip, all_of_lake, combine, departure, divide, divided_into, draft, lake,
  pool, resuming, secretary, swim, with_server, zoo,
}

with scenarios
with Keys, keys.KeyChecks = school.fake_keys()

fn signed_trip(plan: Str, families: [Family]) -> Int {
  trip = add_trip(plan, families.map(family => family.child))
  for family in families { expect family.sign(trip, plan).status() == 201 }
  trip
}

test "a combined trip lists each child once, and keeps the slips that cover it" {
  with_server(() => {
    (ann, bo, cy) = (add_family("Ann"), add_family("Bo"), add_family("Cy"))
    sources = [signed_trip(lake, [ann, bo]), signed_trip(zoo, [bo, cy])]
    combined = combine(sources, lake.replace("Swim", "Tour"))
    expect combined.json_at("children") == "[1,2,3]" and combined.json_at("made_from") == "[1,2]"
    expect departure(combined.int_at("id")) == "Bo; Ann lacks Tour; Cy lacks 2027-05-03 Lake Hike"
  })
}

test "a replaced trip points to the new one, and clears nobody" {
  with_server(() => {
    ann = add_family("Ann")
    (first, second) = (signed_trip(lake, [ann]), add_trip(zoo, []))
    combined = combine([first, second], lake).int_at("id")
    expect ann.client.get("/trips/{first}").json_at("replaced_by") == "[{combined}]"
    for refused in [
      secretary().get("/trips/{first}/departure"),
      secretary().get(ann.path(first)),
      secretary().patch("/trips/{first}", `{"title":"Again"}`),
      ann.sign(first, lake),
      combine([combined, first], lake),
    ] {
      expect refused.text_at("code") == "trip_replaced"
    }
  })
}

test "it takes two different trips to combine" {
  with_server(() => {
    trip = add_trip(lake, [])
    expect combine([trip], lake).status() == 400 and combine([trip, trip], lake).status() == 400
    expect combine([trip, 99], lake).status() == 404
  })
}

test "a withdrawal that's sent to a replaced trip holds for what it became" {
  with_server(() => {
    ann = add_family("Ann")
    first = signed_trip(lake, [ann])
    combined = combine([first, signed_trip(zoo, [ann])], zoo).int_at("id")
    _ = ann.sign(combined, zoo)
    expect ann.withdraw(first).status() == 204
    expect ann.lacks(combined) == "2027-05-10 Zoo Bus Tour"
  })
}

test "of two combinations at once only one gets a trip, and a withdrawal meanwhile isn't lost" {
  with_server(() => {
    ann = add_family("Ann")
    (wanted, others) = (signed_trip(lake, [ann]), [add_trip(zoo, []), add_trip(zoo, [])])
    replies = tasks.map_index(3, i => {
      if i < 2 { combine([wanted, others[i]], lake) } else { ann.withdraw(wanted) }
    })

    expect replies.map(reply => reply.status()).sorted() == [201, 204, 409]
    combined = secretary().get("/trips/{wanted}").int_at("replaced_by.0")
    expect ann.lacks(combined) == all_of_lake
  })
}

test "each half of a divided trip asks only for what's new to it" {
  with_server(() => {
    (ann, bo) = (add_family("Ann"), add_family("Bo"))
    trip = signed_trip(lake, [ann, bo])
    next_day = lake.replace("05-03", "05-04")
    halves = divided_into(trip, [draft(lake, [ann.child]), draft(next_day, [ann.child, bo.child])])
    expect departure(halves[0]) == "Ann"
    expect departure(halves[1]) == "Ann lacks 2027-05-04; Bo lacks 2027-05-04"

    // Combining them undoes it.
    expect departure(combine(halves, lake).int_at("id")) == "Ann; Bo"
  })
}

test "undoing a combination revives the earlier slips, unless they were withdrawn" {
  with_server(() => {
    (ann, bo, cy) = (add_family("Ann"), add_family("Bo"), add_family("Cy"))
    combined = combine([signed_trip(lake, [ann]), signed_trip(zoo, [bo, cy])], lake).int_at("id")
    expect bo.lacks(combined) == "2027-05-03 Lake Hike Swim"
    expect cy.withdraw(combined).status() == 204

    halves = divided_into(combined, [draft(lake, [ann.child]), draft(zoo, [bo.child, cy.child])])
    expect departure(halves[0]) == "Ann"
    expect departure(halves[1]) == "Bo; Cy lacks 2027-05-10 Zoo Bus Tour"
  })
}

test "moving a child to the other half doesn't escape a withdrawal" {
  with_server(() => {
    ann = add_family("Ann")
    halves = divided_into(signed_trip(lake, [ann]), [draft(lake, [ann.child]), draft(lake, [])])
    expect ann.withdraw(halves[0], swim).status() == 204
    school.edit_trip(halves[1], "\{\"children\":[{ann.child}]}")
    expect departure(halves[1]) == "Ann lacks Swim"
  })
}

test "a division can't lose a child or add one" {
  with_server(() => {
    (ann, bo) = (add_family("Ann"), add_family("Bo"))
    trip = signed_trip(lake, [ann])
    (nobody, both) = (draft(lake, []), draft(lake, [ann.child, bo.child]))
    expect divide(trip, [nobody, nobody]).text_at("code") == "child_left_out"
    expect divide(trip, [nobody, both]).text_at("code") == "child_not_on_trip"
    expect divide(trip, [draft(lake, [ann.child])]).status() == 400
    expect departure(trip) == "Ann"
  })
}

test "a combination doesn't revive a withdrawn part through the other trip's older slip" {
  with_server(() => {
    ann = add_family("Ann")
    sources = [signed_trip(lake, [ann]), signed_trip(zoo.replace("Tour", "Swim"), [ann])]
    expect ann.withdraw(sources[0], swim).status() == 204
    expect ann.lacks(combine(sources, lake).int_at("id")) == "Swim"
  })
}

test "a child who was moved and then withdrawn isn't cleared by combining the two trips" {
  were_one = each(false, true)
  with_server(() => {
    ann = add_family("Ann")
    pair = if were_one {
      divided_into(add_trip(lake, [ann.child]), [draft(lake, [ann.child]), draft(lake, [])])
    } else {
      [add_trip(lake, [ann.child]), add_trip(lake, [])]
    }

    expect ann.sign(pair[0], lake).status() == 201
    school.edit_trip(pair[0], `{"children":[]}`)
    school.edit_trip(pair[1], "\{\"children\":[{ann.child}]}")
    expect ann.sign(pair[1], lake).status() == 201 and ann.withdraw(pair[1]).status() == 204

    combined = combine(pair, lake).int_at("id")
    expect departure(combined) == "Ann lacks 2027-05-03 Lake Bus Hike Swim"
    expect ann.sign(combined, lake).json_at("cleared") == "true"
  })
}

test "leaving one trip altogether takes only what they share from another that it joins later" {
  with_server(() => {
    ann = add_family("Ann")
    sources = [signed_trip(lake, [ann]), signed_trip(zoo, [ann])]
    expect ann.withdraw(sources[0]).status() == 204
    expect ann.lacks(combine(sources, zoo.replace("Tour", "Hike")).int_at("id")) == "Bus Hike"
  })
}

test "a guardian can withdraw after their child is taken off a combined or divided trip" {
  is_combined = each(true, false)
  (parts, lost) = each<(Str?, Str)>((none, all_of_lake), (some(swim), "Swim"))
  with_server(() => {
    ann = add_family("Ann")
    first = signed_trip(lake, [ann])
    trip = if is_combined {
      combine([first, add_trip(zoo, [])], lake).int_at("id")
    } else {
      divided_into(first, [draft(lake, [ann.child]), draft(zoo, [])])[0]
    }

    school.edit_trip(trip, `{"children":[]}`)
    expect ann.withdraw(trip, parts).status() == 204
    school.edit_trip(trip, "\{\"children\":[{ann.child}]}")
    expect ann.lacks(trip) == lost
  })
}

test "a withdrawal can be sent to any trip that the slip counts for, and other trips stay hidden" {
  with_server(() => {
    (ann, bo) = (add_family("Ann"), add_family("Bo"))
    (joined, unrelated) = (signed_trip(zoo, [bo]), signed_trip(zoo, [bo]))
    combined = combine([signed_trip(lake, [ann]), joined], lake).int_at("id")
    expect ann.withdraw(unrelated).status() == 404 and ann.withdraw(99).status() == 404
    expect ann.lacks(combined) == ""

    expect ann.withdraw(joined, swim).status() == 204
    expect ann.lacks(combined) == "Swim"
    expect ann.client.get("/trips/{joined}").status() == 404
  })
}

test "an edit and a slip that race with a division are each saved first, or refused" {
  with_server(() => {
    ann = add_family("Ann")
    trip = add_trip(lake, [ann.child])
    statuses = simulate(only: [], () => tasks.map_index(3, turn => match turn {
      0 => divide(trip, [draft(lake, [ann.child]), draft(lake, [ann.child])]).status()
      1 => ann.sign(trip, lake).status()
      else => secretary().patch("/trips/{trip}", `{"title":"Renamed"}`).status()
    }))

    replaced = secretary().get("/trips/{trip}")
    is_signed = ann.lacks(replaced.int_at("replaced_by.0")) == ""
    is_renamed = replaced.text_at("title") == "Renamed"
    expect statuses == [201, if is_signed { 201 } else { 409 }, if is_renamed { 200 } else { 409 }]
    expect (ann.lacks(replaced.int_at("replaced_by.1")) == "") == is_signed
  })
}

test "a child who's added while their trip is combined is on the new one, or is refused" {
  with_server(() => {
    (ann, bo) = (add_family("Ann").child, add_family("Bo").child)
    sources = [add_trip(lake, [ann]), add_trip(lake, [])]
    replies = simulate(only: [], () => tasks.map_index(2, turn => {
      if turn == 0 { return combine(sources, lake) }
      secretary().patch("/trips/{sources[1]}", "\{\"children\":[{bo}]}")
    }))

    roster = replies[0].json_at("children")
    expect [("[{ann},{bo}]", 200), ("[{ann}]", 409)].has((roster, replies[1].status()))
  })
}

test "up to 20 trips are combined, or made by a division, at once" {
  with_server(() => {
    sources = List.filled_by(21, _ => add_trip(lake, []))
    expect combine(sources, lake).status() == 400
    trip = combine(sources[..20], lake).int_at("id")
    expect divide(trip, List.filled(21, draft(lake, []))).status() == 400
    expect divide(trip, List.filled(20, draft(lake, []))).int_at("trips.size") == 20
  })
}

test "a new trip inherits a guardian's count of withdrawals, but can always be signed for" {
  with_server(() => {
    ann = add_family("Ann")
    first = add_trip(lake, [ann.child])
    for _ in 0..100 {
      expect ann.sign(first, swim).status() == 201 and ann.withdraw(first, swim).status() == 204
    }

    trip = combine([first, add_trip(zoo, [])], lake).int_at("id")
    expect ann.sign(trip, lake).json_at("cleared") == "true"
    expect ann.withdraw(trip, swim).text_at("code") == "too_many_withdrawals"
    expect ann.withdraw(trip).status() == 204
    expect ann.lacks(trip) == all_of_lake
  })
}

// ## Withdrawals that stand

fn combined(trips: [Int], plan: Str) -> Int { combine(trips, plan).int_at("id") }

// Divides a trip into two that each have the lake's plan and the child.
fn in_both_halves(trip: Int, family: Family) -> List<Int> {
  divided_into(trip, List.filled(2, draft(lake, [family.child])))
}

test "a yes to the pool doesn't override a no to the lake" {
  with_server(() => {
    ann = add_family("Ann")
    first = signed_trip(lake, [ann])
    expect ann.withdraw(first, swim).status() == 204
    second = signed_trip(pool, [ann])
    expect ann.lacks(second) == ""

    trip = combined([first, second], lake)
    expect departure(trip) == "Ann lacks Swim"
    expect school.asked_of(ann.client) == "Ann on {trip}: Swim"
    expect school.parts_at(ann.client.get(ann.path(trip)), "slips.1.covers") == "Bus"
    expect ann.sign(trip, swim).json_at("cleared") == "true"
  })
}

test "a yes on one half doesn't override a no on the other, or one from before the division" {
  is_before = each(false, true)
  with_server(() => {
    ann = add_family("Ann")
    whole = signed_trip(lake, [ann])
    if is_before { expect ann.withdraw(whole, swim).status() == 204 }
    halves = in_both_halves(whole, ann)
    if not is_before { expect ann.withdraw(halves[0], swim).status() == 204 }
    expect ann.sign(halves[1], swim).status() == 201
    expect ann.lacks(halves[0]) == "Swim" and ann.lacks(halves[1]) == ""
    expect ann.lacks(combined(halves, lake)) == "Swim"
  })
}

test "a no that reaches the other half stands when that's combined with a third trip" {
  with_server(() => {
    ann = add_family("Ann")
    halves = in_both_halves(signed_trip(lake, [ann]), ann)
    expect ann.withdraw(halves[0], swim).status() == 204
    expect ann.lacks(combined([halves[1], signed_trip(pool, [ann])], lake)) == "Swim"
  })
}

test "a part that was accepted again where it was withdrawn counts when trips are combined" {
  were_one = each(false, true)
  with_server(() => {
    ann = add_family("Ann")
    whole = signed_trip(lake, [ann])
    pair = if were_one { in_both_halves(whole, ann) } else { [whole, signed_trip(pool, [ann])] }

    expect ann.withdraw(pair[0], swim).status() == 204 and ann.sign(pair[0], swim).status() == 201
    if not were_one {
      expect ann.withdraw(pair[1], swim).status() == 204 and ann.sign(pair[1], swim).status() == 201
    }

    expect ann.lacks(combined(pair, lake)) == ""
  })
}

test "a later slip for another trip still counts after a withdrawal of everything" {
  with_server(() => {
    ann = add_family("Ann")
    first = signed_trip(lake, [ann])
    expect ann.withdraw(first).status() == 204
    expect ann.lacks(combined([first, signed_trip(pool, [ann])], pool)) == ""
  })
}

// ## Undoing a combination

// The first of `old_trips` went to the lake, and the second to the pool.
fn divide_back(trip: Int, old_trips: [Int], family: Family) -> List<Int> {
  children = [family.child]
  divided_into(trip, [
    resuming(old_trips[0], lake, children),
    resuming(old_trips[1], pool, children),
  ])
}

fn Family.lacks_on_each(self, trips: [Int]) -> List<Text> { trips.map(trip => @lacks(trip)) }

test "dividing back keeps a no with its own trip, unless it was answered on the combined one" {
  signs_again = each(false, true)
  with_server(() => {
    ann = add_family("Ann")
    first = signed_trip(lake, [ann])
    expect ann.withdraw(first, swim).status() == 204
    old_trips = [first, signed_trip(pool, [ann])]
    trip = combined(old_trips, lake)
    if signs_again { expect ann.sign(trip, swim).status() == 201 }
    again = divide_back(trip, old_trips, ann)
    expect ann.lacks(again[0]) == if signs_again { "" } else { "Swim" }
    expect ann.lacks(again[1]) == ""

    // The pool's half no longer has the no, so a yes on the lake's is enough.
    expect ann.sign(again[0], swim).status() == 201
    expect ann.lacks(combined(again, lake)) == ""
  })
}

test "dividing back revives the pool's slip after everything was withdrawn from the lake" {
  resumes = each(true, false)
  with_server(() => {
    ann = add_family("Ann")
    old_trips = [signed_trip(lake, [ann]), signed_trip(pool, [ann])]
    expect ann.withdraw(old_trips[0]).status() == 204
    trip = combined(old_trips, pool)
    expect ann.lacks(trip) == "Bus Swim"
    if resumes {
      expect ann.lacks_on_each(divide_back(trip, old_trips, ann)) == [all_of_lake, ""]
    } else {
      made = divided_into(trip, [draft(lake, [ann.child]), draft(pool, [ann.child])])
      expect ann.lacks_on_each(made) == [all_of_lake, "Bus Swim"]
    }
  })
}

test "a trip is resumed however many regroupings ago it was, as long as its slips still count" {
  with_server(() => {
    ann = add_family("Ann")
    old_trips = [add_trip(lake, [ann.child]), signed_trip(pool, [ann])]
    expect ann.sign(old_trips[0], lake.replace(`,"Swim"`, "")).status() == 201
    (inner, third) = (combined(old_trips, lake), add_trip(zoo, []))
    outer = combined([inner, third], lake)
    halves = divided_into(outer, [resuming(inner, lake, [ann.child]), resuming(third, zoo, [])])
    (trip, empty) = (halves[0], halves[1])

    before = secretary().get("/trips").body
    for other in [third, empty, trip, 99, 0, -1] {
      refused = divide(trip, [resuming(old_trips[0], lake, [ann.child]), resuming(other, zoo, [])])
      expect refused.status() == 409 and refused.text_at("code") == "cannot_resume"
    }

    expect secretary().get("/trips").body == before
    made = divide_back(trip, old_trips, ann)
    expect ann.lacks_on_each(made) == ["Swim", ""]
    expect secretary().get("/trips/{made[0]}").json_at("made_from") == "[{trip}]"
  })
}

test "a withdrawal after the joining, or after the division, holds for both resumed trips" {
  is_before_division = each(true, false)
  with_server(() => {
    ann = add_family("Ann")
    old_trips = [signed_trip(lake, [ann]), signed_trip(pool, [ann])]
    trip = combined(old_trips, lake)
    if is_before_division { expect ann.withdraw(trip, swim).status() == 204 }
    made = divide_back(trip, old_trips, ann)
    if not is_before_division { expect ann.withdraw(made[1], swim).status() == 204 }
    expect ann.lacks_on_each(made) == ["Swim", "Swim"]
  })
}

test "a withdrawal on the other trip's other half is kept if it came after the joining" {
  is_after = each(true, false)
  (parts, lost) = each((none, "Bus Swim"), (some(swim), "Swim"))
  with_server(() => {
    ann = add_family("Ann")
    halves = in_both_halves(signed_trip(pool, [ann]), ann)
    old_trips = [signed_trip(lake, [ann]), halves[0]]
    if not is_after { expect ann.withdraw(halves[1], parts).status() == 204 }
    trip = combined(old_trips, lake)
    if is_after { expect ann.withdraw(halves[1], parts).status() == 204 }
    expect ann.lacks(trip) == lost
    expect ann.lacks(divide_back(trip, old_trips, ann)[0]) == if is_after { lost } else { "" }
  })
}

test "only a division's new trips can resume another" {
  with_server(() => {
    trip = add_trip(lake, [])
    expect secretary().post("/trips", resuming(trip, lake, [])).status() == 400
    expect secretary().patch("/trips/{trip}", resuming(trip, lake, [])).status() == 400
  })
}
