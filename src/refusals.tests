import json
import keys
import tasks
import server/scenarios
import ./school {
  Family, add_anns_parents, add_family, add_person, add_trip, all_of_lake, asked_of, combine,
  departure, divided_into, draft, lake, parts_at, pool, resuming, secretary, set_plan, swim,
  with_server,
}

with scenarios
with Keys, keys.KeyChecks = school.fake_keys()

const swim_is_refused: Str = "Ann lacks Swim, refused Swim"

fn count_refusals(family: Family, trip: Int) -> Int {
  secretary().get(family.path(trip)).int_at("refusals.size")
}

// ## Recording

test "a refusal needs no slip, and the page lists them oldest first" {
  with_server(() => {
    (maria, tom) = add_anns_parents()
    trip = add_trip(lake.replace(`"Swim"`, `"Swim","SWIM"`), [tom.child])
    expect tom.enter_paper(trip, "refusals", "\"parts\":{swim}").status() == 201
    page = maria.refuse(trip)
    expect page.status() == 201 and page.body == tom.client.get(tom.path(trip)).body
    expect page.json_at("refusals.0")
      == `{"id":1,"trip_id":1,"guardian_id":3,"parts":{"dates":[],"destinations":[],`
        + `"transportation":[],"activities":["Swim"]},"recorded_by":1,"recorded_at":`
        + "{page.json_at("refusals.0.recorded_at")}}"
    expect parts_at(page, "refusals.1.parts") == all_of_lake
    expect page.int_at("refusals.1.recorded_by") == maria.guardian
    expect maria.withdraw(trip).text_at("code") == "never_accepted"
  })
}

test "a refusal fails as a slip does, or for a part that isn't in the plan, and saves nothing" {
  with_server(() => {
    (ann, bo, teacher) = (add_family("Ann"), add_family("Bo"), add_person("Tess", "teacher").client)
    (trip, without_ann) = (add_trip(lake, [ann.child, bo.child]), add_trip(lake, [bo.child]))
    replaced = add_trip(lake, [ann.child])
    expect combine([replaced, add_trip(pool, [])], lake).status() == 201
    in_anns_name = ",\"guardian_id\":{ann.guardian}"
    attempts: List<(scenarios.TestClient, Int, Str, Str, Int)> = [
      (bo.client, trip, swim, "", 404),
      (bo.client, trip, swim, in_anns_name, 404),
      (teacher, trip, swim, "", 403),
      (teacher, trip, swim, in_anns_name, 403),
      (secretary(), trip, swim, "", 403),
      (secretary(), without_ann, swim, in_anns_name, 404),
      (ann.client, replaced, swim, "", 409),
      (ann.client, trip, `{}`, "", 400),
      (ann.client, trip, `{"activities":[" "]}`, "", 400),
    ]

    for (client, id, named, more, status) in attempts {
      refusal = client.post("{ann.path(id)}/refusals", "\{\"parts\":{named}{more}}")
      slip = client.post("{ann.path(id)}/slips", "\{\"accepts\":{named}{more}}")
      expect refusal.status() == status and refusal.body == slip.body.replace("accepts", "parts")
    }

    unplanned = ann.refuse(trip, `{"destinations":["Swim"]}`)
    expect unplanned.status() == 409 and unplanned.text_at("code") == "not_in_plan"
    expect count_refusals(ann, trip) == 0
  })
}

test "a retry doesn't refuse twice, even if a reply is lost" {
  with_server(() => {
    var ann = add_family("Ann")
    ann.client = ann.client.with_header("idempotency-key", "k")
    trip = add_trip(lake, [ann.child])
    _ = simulate(only: [:lost_reply], () => ann.refuse(trip, swim))
    expect ann.refuse(trip, swim).status() == 201 and count_refusals(ann, trip) == 1
  })
}

test "a guardian makes at most 100 refusals for a child on one trip" {
  with_server(() => {
    (maria, tom) = add_anns_parents()
    trip = add_trip(lake, [tom.child])
    for _ in 0..99 { expect tom.refuse(trip, swim).status() == 201 }

    // Of three at once, one gets the last place.
    expect tasks.map_index(3, _ => tom.refuse(trip, swim).status()).sorted() == [201, 409, 409]
    expect tom.refuse(trip).text_at("code") == "too_many_refusals"
    expect maria.refuse(trip).status() == 201 and tom.sign(trip, lake).status() == 201
    expect tom.refuse(combine([trip, add_trip(pool, [])], lake).int_at("id")).status() == 201
  })
}

test "a refusal is listed for a half that the child wasn't on, and for no unrelated trip" {
  with_server(() => {
    ann = add_family("Ann")
    (with_ann, unrelated) = (draft(lake, [ann.child]), add_trip(lake, []))
    halves = divided_into(add_trip(lake, [ann.child]), [with_ann, with_ann, draft(lake, [])])
    expect ann.refuse(halves[0], swim).status() == 201
    for trip in [halves[2], unrelated] { ann.seat(trip) }
    expect (halves + [unrelated]).map(trip => count_refusals(ann, trip)) == [1, 0, 1, 0]
  })
}

// ## What it does

test "a refusal holds the child back, whatever the other guardian signs, until its maker accepts" {
  with_server(() => {
    (maria, tom) = add_anns_parents()
    trip = add_trip(lake, [tom.child])
    _ = add_trip(pool, [tom.child])
    expect maria.sign(trip, lake).status() == 201
    page = tom.refuse(trip, `{"activities":[" swim "]}`)
    expect page.status() == 201 and page.json_at("cleared") == "false"
    expect parts_at(page, "missing") == "Swim"
      and page.json_at("refused") == page.json_at("missing")
    expect parts_at(page, "slips.0.covers") == "2027-05-03 Lake Bus Hike"
    expect departure(trip) == swim_is_refused
    for parent in [maria, tom] {
      expect asked_of(parent.client) == "Ann on 2: 2027-05-10 Pool Bus Swim"
    }

    expect parts_at(maria.sign(trip, lake), "missing") == "Swim"
    expect maria.sign(trip, swim).json_at("slips.2.counts") == "false"
    set_plan(trip, `{"activities":["Hike"]}`)
    expect departure(trip) == "Ann"
    set_plan(trip, lake)
    expect departure(trip) == swim_is_refused

    expect tom.sign(trip, swim).json_at("cleared") == "true"
    expect tom.withdraw(trip).status() == 204
    expect departure(trip) == "Ann" and count_refusals(tom, trip) == 1
  })
}

test "a refusal of everything names the plan as it then stood" {
  with_server(() => {
    (maria, tom) = add_anns_parents()
    trip = add_trip(lake, [tom.child])
    page = maria.refuse(trip)
    expect parts_at(page, "missing") == all_of_lake and parts_at(page, "refused") == all_of_lake

    next_day = lake.replace("05-03", "05-04")
    set_plan(trip, next_day)
    expect departure(trip) == "Ann lacks 2027-05-04 Lake Bus Hike Swim, refused Lake Bus Hike Swim"
    expect asked_of(maria.client) == "" and asked_of(tom.client) == ""
    expect maria.sign(trip, next_day).json_at("cleared") == "true"
    set_plan(trip, lake)
    expect departure(trip) == "Ann lacks 2027-05-03, refused 2027-05-03"
  })
}

test "a refusal counts only while its maker is the child's guardian" {
  with_server(() => {
    (maria, tom) = add_anns_parents()
    trip = add_trip(lake, [tom.child])
    expect maria.sign(trip, lake).status() == 201
    expect tom.refuse(trip, `{"activities":["Swim","Row"]}`).text_at("code") == "not_in_plan"
    expect departure(trip) == "Ann" and count_refusals(tom, trip) == 0

    expect tom.refuse(trip, swim).status() == 201
    school.set_guardians(tom.child, [maria.guardian])
    expect departure(trip) == "Ann"
    school.set_guardians(tom.child, [maria.guardian, tom.guardian])
    expect departure(trip) == swim_is_refused
  })
}

test "no withdrawal ends a refusal" {
  with_server(() => {
    (maria, tom) = add_anns_parents()
    trip = add_trip(lake, [tom.child])
    for parent in [maria, tom] { expect parent.sign(trip, lake).status() == 201 }
    expect tom.refuse(trip, swim).status() == 201
    expect tom.withdraw(trip, swim).status() == 204 and tom.withdraw(trip).status() == 204
    expect departure(trip) == swim_is_refused
  })
}

// ## Where it holds

test "a yes for another trip doesn't end a refusal, and resuming that trip drops it" {
  is_made_after_combining = each(false, true)
  with_server(() => {
    (maria, tom) = add_anns_parents()
    ann = [tom.child]
    (lake_trip, pool_trip) = (add_trip(lake, ann), add_trip(pool, ann))
    expect maria.sign(lake_trip, lake).status() == 201
      and maria.sign(pool_trip, pool).status() == 201
    if not is_made_after_combining { expect tom.refuse(lake_trip, swim).status() == 201 }
    expect tom.sign(pool_trip, pool).json_at("cleared") == "true"

    together = combine([lake_trip, pool_trip], lake).int_at("id")
    if is_made_after_combining { expect tom.refuse(together, swim).status() == 201 }
    expect departure(together) == swim_is_refused

    again = divided_into(together, [resuming(lake_trip, lake, ann), resuming(pool_trip, pool, ann)])
    expect departure(again[0]) == swim_is_refused
    expect departure(again[1]) == if is_made_after_combining { swim_is_refused } else { "Ann" }
  })
}

// Maria signs, the lake is divided in three with Ann in the first two, and Tom refuses on the
// first.
fn refused_on_one_of_three(maria: Family, tom: Family) -> List<Int> {
  (trip, with_ann) = (add_trip(lake, [tom.child]), draft(lake, [tom.child]))
  expect maria.sign(trip, lake).status() == 201
  thirds = divided_into(trip, [with_ann, with_ann, draft(lake, [])])
  expect tom.refuse(thirds[0], swim).status() == 201
  thirds
}

test "a refusal leaves alone a half that the child was on, and holds on one that they're moved to" {
  with_server(() => {
    (maria, tom) = add_anns_parents()
    thirds = refused_on_one_of_three(maria, tom)
    expect departure(thirds[1]) == "Ann"
    tom.seat(thirds[2])
    expect departure(thirds[2]) == swim_is_refused

    expect tom.sign(thirds[2], swim).json_at("cleared") == "true"
    expect departure(thirds[0]) == swim_is_refused
    expect departure(combine(thirds[..2], lake).int_at("id")) == swim_is_refused
  })
}

test "once halves are combined, it takes a yes on the refusal's own, or else on each that it reached" {
  (accepted_on, combined, expected) = each(
    (0, [0, 2], "Ann"),
    (2, [0, 2], swim_is_refused),
    (1, [0, 1], swim_is_refused),
    (2, [1, 2], "Ann"),
    (1, [1, 2], swim_is_refused),
    (0, [1, 2], swim_is_refused),
  )

  with_server(() => {
    (maria, tom) = add_anns_parents()
    thirds = refused_on_one_of_three(maria, tom)
    tom.seat(thirds[2])
    expect tom.sign(thirds[accepted_on], swim).status() == 201
    expect departure(combine(combined.map(at => thirds[at]), lake).int_at("id")) == expected
  })
}

test "a refusal that races with a combination holds for the new trip, or isn't saved" {
  with_server(() => {
    (maria, tom) = add_anns_parents()
    (trip, other) = (add_trip(lake, [tom.child]), add_trip(pool, []))
    expect maria.sign(trip, lake).status() == 201
    replies = simulate(only: [], () => tasks.map_index(2, turn => {
      if turn == 0 { tom.refuse(trip, swim) } else { combine([trip, other], lake) }
    }))

    together = replies[1].int_at("id")
    is_saved = count_refusals(tom, together) == 1
    expect replies[0].status() == if is_saved { 201 } else { 409 }
    expect departure(together) == if is_saved { swim_is_refused } else { "Ann" }
  })
}

// ## Paper slips that come after a refusal

test "a paper slip needs signed_again for a part that its own guardian refuses" {
  with_server(() => {
    (maria, tom) = add_anns_parents()
    trip = add_trip(lake, [tom.child])
    expect tom.enter_paper(trip, "refusals", "\"parts\":{swim}").status() == 201

    // That Maria's first slip doesn't cover the swimming doesn't mean that she has withdrawn it.
    for _ in 0..2 {
      page = maria.enter_slip(trip, lake)
      expect page.status() == 201 and parts_at(page, "missing") == "Swim"
    }

    question = tom.enter_slip(trip, lake)
    expect question.status() == 409 and question.text_at("code") == "was_withdrawn"
    expect question.text_at("error").contains("refused Swim.")
    expect departure(trip) == swim_is_refused

    expect tom.enter_slip(trip, lake, signed_again: true).status() == 201
    expect departure(trip) == "Ann" and tom.enter_slip(trip, lake).status() == 201
  })
}

test "was_withdrawn names refused parts beside withdrawn ones, even if they're out of the plan" {
  with_server(() => {
    ann = add_family("Ann")
    trip = add_trip(lake, [ann.child])
    expect ann.sign(trip, lake).status() == 201 and ann.refuse(trip, swim).status() == 201
    expect ann.withdraw(trip, `{"activities":["Hike"]}`).status() == 204
    set_plan(trip, `{"activities":[]}`)
    question = ann.enter_slip(trip, lake)
    expect question.text_at("error").contains("refused Hike, Swim.")
  })
}

test "a paper slip that races with a refusal never overrides it" {
  with_server(() => {
    ann = add_family("Ann")
    trip = add_trip(lake, [ann.child])
    statuses = simulate(only: [], () => tasks.map_index(2, turn => {
      if turn == 1 { return ann.refuse(trip, swim).status() }
      ann.enter_slip(trip, lake).status()
    }))

    page = secretary().get(ann.path(trip))
    expect statuses == [if page.int_at("slips.size") == 1 { 201 } else { 409 }, 201]
    expect parts_at(page, "refused") == "Swim"
  })
}

// ## Resuming a trip that the child wasn't on

// Ann's trip and Ben's are combined, Tom signs, and they're divided back with these rosters.
fn combined_and_resumed(tom: Family, old_trips: [Int], rosters: [List<Int>]) -> List<Int> {
  together = combine(old_trips, lake).int_at("id")
  expect tom.sign(together, lake).status() == 201
  divided_into(together, List.filled_by(2, at => resuming(old_trips[at], lake, rosters[at])))
}

// Maria refuses these parts on Ann's trip, which comes before Ben's.
fn refused_beside_ben(parts: Str) -> (Family, Family, Int, List<Int>) {
  ((maria, tom), ben) = (add_anns_parents(), add_family("Ben").child)
  old_trips: List<Int> = [add_trip(lake, [tom.child]), add_trip(lake, [ben])]
  expect maria.refuse(old_trips[0], parts).status() == 201
  (maria, tom, ben, old_trips)
}

test "a refusal is carried onto a trip that resumes one without the child, even if they join later" {
  is_moved_later = each(false, true)
  with_server(() => {
    (maria, tom, ben, old_trips) = refused_beside_ben(swim)
    rosters: List<List<Int>> = if is_moved_later {
      [[tom.child], [ben]]
    } else {
      [[ben], [tom.child]]
    }

    again = combined_and_resumed(tom, old_trips, rosters)
    if is_moved_later { tom.move(again[0], again[1]) }
    expect tom.lacks(again[1]) == "Swim" and tom.refused(again[1]) == "Swim"
    expect count_refusals(tom, again[1]) == 1 and asked_of(maria.client) == ""

    question = maria.enter_slip(again[1], swim)
    expect question.status() == 409 and question.text_at("code") == "was_withdrawn"
    expect maria.sign(again[1], swim).json_at("cleared") == "true"
    expect count_refusals(tom, again[1]) == 1
  })
}

test "a refusal is only carried over for the parts that still stood, however they're corrected" {
  (accepted, refused) = each(("Swim", "Hike"), ("Hike Swim", ""))
  with_server(() => {
    (maria, tom, ben, old_trips) = refused_beside_ben(`{"activities":["Hike","Swim"]}`)
    yes = json.object().put("activities", accepted.words().map(word => "{word}")).finish()
    expect maria.sign(old_trips[0], yes).status() == 201
    trip = combined_and_resumed(tom, old_trips, [[ben], [tom.child]])[1]
    expect tom.lacks(trip) == refused and tom.refused(trip) == refused
    expect count_refusals(tom, trip) == if refused.is_empty() { 0 } else { 1 }

    expect school.correct(trip, "activities", "Swim", "Swimming").status() == 200
    expect school.correct(trip, "activities", "Hike", "Hiking").status() == 200
    expect tom.refused(trip) == refused.replace("Hike", "Hiking")
  })
}

test "a refusal isn't carried over if the resumed trip had the child" {
  with_server(() => {
    (_, tom, ben, old_trips) = refused_beside_ben(swim)
    tom.seat(old_trips[1])
    again = combined_and_resumed(tom, old_trips, [[tom.child], [tom.child, ben]])
    expect tom.refused(again[0]) == "Swim" and tom.lacks(again[1]) == ""
  })
}

test "a refusal that's carried over is passed on, and has to be answered on each side" {
  (answered_on, refused) = each((0, "Swim"), (1, "Swim"), (2, ""))
  with_server(() => {
    (maria, tom, ben, old_trips) = refused_beside_ben(swim)
    again = combined_and_resumed(tom, old_trips, [[tom.child], [tom.child, ben]])
    third = add_trip(lake, [])
    again_too = combined_and_resumed(tom, [again[1], third], [[ben], [tom.child]])
    expect tom.refused(again_too[1]) == "Swim"

    for at, trip in [again[0], again_too[1]] {
      if answered_on == at or answered_on == 2 { expect maria.sign(trip, swim).status() == 201 }
    }

    together = combine([again[0], again_too[1]], lake).int_at("id")
    expect tom.refused(together) == refused and count_refusals(tom, together) == 1
  })
}

test "a former guardian's refusal is carried over, and counts once their link is restored" {
  with_server(() => {
    (maria, tom, ben, old_trips) = refused_beside_ben(swim)
    school.set_guardians(tom.child, [tom.guardian])
    trip = combined_and_resumed(tom, old_trips, [[ben], [tom.child]])[1]
    expect tom.lacks(trip) == ""
    school.set_guardians(tom.child, [maria.guardian, tom.guardian])
    expect tom.refused(trip) == "Swim"
  })
}
