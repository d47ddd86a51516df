import json
import keys
import sql
import tasks
import server/scenarios { Reply }
import server/test_db
import ./database
import ./main
import ./school {
  Family, add_child, add_person, add_trip, combine, correct_activity, corrections_on, departure,
  divided_into, draft, is_accepted, parts_at, resuming, secretary, set_plan, with_activities,
  with_server,
}

with scenarios
with Keys, keys.KeyChecks = school.fake_keys()

const misspelled: Str = `{"dates":["2030-05-03"],"destinations":["Sceince Museum"],`
  + `"transportation":["Bus"],"activities":["Tour","Lunch"]}`

const corrected: Str = `{"dates":["2030-05-03"],"destinations":["Science Museum"],`
  + `"transportation":["Bus"],"activities":["Tour","Lunch"]}`

const the_correction: Str =
  `{"kind":"destinations","from":" sceince museum ","to":"Science Museum"}`

// Ann and Ben are Maria's, and are on the trip. She has signed for all of it for Ann.
fn set_up() -> (Family, Family, Int) {
  maria = add_person("Maria", "guardian")
  ann = Family { child: add_child("Ann", [maria.id]), guardian: maria.id, client: maria.client }
  ben = Family { ..ann, child: add_child("Ben", [maria.id]) }
  trip = add_trip(misspelled, [ann.child, ben.child])
  expect ann.sign(trip, misspelled).status() == 201
  (ann, ben, trip)
}

fn send_correction(trip: Int) -> Reply {
  secretary().post("/trips/{trip}/corrections", the_correction)
}

fn plan_of(trip: Int) -> Text { secretary().get("/trips/{trip}").json_at("plan") }

// ## Recording

test "a correction changes the plan, and is listed as the plan had it" {
  with_server(() => {
    (ann, _, trip) = set_up()
    reply = send_correction(trip)
    expect reply.status() == 200 and reply.body == secretary().get("/trips/{trip}").body
    expect reply.json_at("plan") == corrected and reply.json_at("children") == "[1,2]"
    page = ann.page(trip)
    expect page.json_at("corrections")
      == `[{"kind":"destinations","from":"Sceince Museum","to":"Science Museum","recorded_by":1,`
        + "\"recorded_at\":{page.json_at("corrections.0.recorded_at")}}]"
  })
}

test "a correction of case alone keeps the plan's order" {
  with_server(() => {
    (ann, _, trip) = set_up()
    reply = school.correct(trip, "activities", "Tour", "TOUR")
    expect reply.status() == 200 and reply.json_at("plan.activities") == `["TOUR","Lunch"]`
    expect ann.lacks(trip) == ""
  })
}

test "a name is corrected wherever the plan has it in that kind, and in no other kind" {
  with_server(() => {
    (ann, _, trip) = set_up()
    set_plan(trip, `{"transportation":["Tuor","Tour"],"activities":["TUOR","Lunch","tuor"]}`)
    expect parts_at(school.correct(trip, "activities", "Tuor", "Tour"), "plan")
      == "2030-05-03 Sceince Museum Tuor Tour Tour Lunch Tour"
    expect corrections_on(ann.page(trip)) == "TUOR to Tour"
  })
}

test "a correction that fails saves nothing" {
  with_server(() => {
    (ann, _, trip) = set_up()
    for (reply, code) in [
      (school.correct(trip, "destinations", "Zoo", "Park"), "not_in_plan"),
      (school.correct(trip, "activities", "Bus", "Coach"), "not_in_plan"),
      (school.correct(trip, "activities", "Tour", "lunch"), "already_in_plan"),
    ] {
      expect reply.status() == 409 and reply.text_at("code") == code
    }

    expect school.correct(trip, "dates", "2030-05-03", "2030-05-04").status() == 400
    expect school.correct(trip, "activities", "Tour", " ").status() == 400
    expect school.correct(trip, "activities", "Tour", "x".repeat(201)).status() == 400
    expect school.correct(trip, "activities", "", "Walk").status() == 400
    expect send_correction(99).status() == 404
    for client in [add_person("Tess", "teacher").client, ann.client] {
      expect client.post("/trips/{trip}/corrections", the_correction).status() == 403
    }

    expect plan_of(trip) == misspelled and corrections_on(ann.page(trip)) == ""
  })
}

test "a correction that's retried with its key is made once" {
  with_server(() => {
    (ann, _, trip) = set_up()
    (client, path) = (secretary().with_header("idempotency-key", "k"), "/trips/{trip}/corrections")
    (first, again) = (client.post(path, the_correction), client.post(path, the_correction))
    expect first.status() == 200 and again.status() == 200 and again.body == first.body
    expect send_correction(trip).text_at("code") == "not_in_plan"
    expect ann.page(trip).int_at("corrections.size") == 1
  })
}

test "of corrections that race, one for each name is made, and none is lost" {
  with_server(() => {
    (ann, _, trip) = set_up()
    statuses = simulate(only: [], () => tasks.map_index(3, turn => {
      if turn < 2 { return send_correction(trip).status() }
      school.correct(trip, "transportation", "Bus", "Coach").status()
    }))

    expect statuses[..2].sorted() == [200, 409] and statuses[2] == 200
    expect plan_of(trip) == corrected.replace("Bus", "Coach")
    expect ann.page(trip).int_at("corrections.size") == 2
  })
}

test "a correction that races with a combination holds for the new trip, or isn't saved" {
  with_server(() => {
    (ann, _, trip) = set_up()
    other = add_trip(corrected, [])
    replies = simulate(only: [], () => tasks.map_index(2, turn => {
      if turn == 0 { send_correction(trip) } else { combine([trip, other], corrected) }
    }))

    is_saved = ann.page(replies[1].int_at("id")).int_at("corrections.size") == 1
    expect replies[0].status() == if is_saved { 200 } else { 409 }
    expect plan_of(trip) == if is_saved { corrected } else { misspelled }
  })
}

// ## Slips in an earlier spelling

const all_five: Str = "2030-05-03 Science Museum Bus Tour Lunch"

fn museum(name: Str) -> Text { json.object().put("destinations", [name]).finish() }

test "a slip covers the corrected name, and the others are asked in the new spelling" {
  with_server(() => {
    (ann, ben, trip) = set_up()
    expect send_correction(trip).json_at("plan.destinations") == `["Science Museum"]`
    page = ann.page(trip)
    expect page.json_at("cleared") == "true" and page.json_at("slips.0.accepted") == misspelled
    expect page.json_at("slips.0.covers") == corrected
    expect corrections_on(page) == "Sceince Museum to Science Museum"
    expect departure(trip) == "Ann; Ben lacks {all_five}"
    expect school.chase_list(trip) == ["Maria: Ben lacks {all_five}"]
    expect school.asked_of(ben.client) == "Ben on {trip}: {all_five}"

    asked = ben.client.get("/requests").json_at("items.0.missing")
    expect ben.sign(trip, asked).status() == 201 and departure(trip) == "Ann; Ben"
  })
}

test "a paper slip in the old spelling counts, though it's entered after the correction" {
  with_server(() => {
    (_, ben, trip) = set_up()
    expect send_correction(trip).status() == 200
    expect ben.enter_slip(trip, misspelled).status() == 201 and ben.lacks(trip) == ""
  })
}

test "a name can be corrected again, but an edit still makes a new part" {
  with_server(() => {
    (ann, ben, trip) = set_up()
    expect send_correction(trip).status() == 200 and ben.sign(trip, corrected).status() == 201
    expect school.correct(trip, "destinations", "Science Museum", "City Science Museum").status()
      == 200
    expect departure(trip) == "Ann; Ben"
    for child in [ann, ben] {
      expect corrections_on(child.page(trip))
        == "Sceince Museum to Science Museum; Science Museum to City Science Museum"
    }

    set_plan(trip, museum("Zoo"))
    expect departure(trip) == "Ann lacks Zoo; Ben lacks Zoo"
  })
}

test "a slip in the new spelling only covers the old one if that's corrected back" {
  with_server(() => {
    (_, ben, trip) = set_up()
    expect send_correction(trip).status() == 200 and ben.sign(trip, corrected).status() == 201
    set_plan(trip, misspelled)
    expect departure(trip) == "Ann; Ben lacks Sceince Museum"
    set_plan(trip, corrected)
    expect departure(trip) == "Ann; Ben"
    expect school.correct(trip, "destinations", "Science Museum", "Sceince Museum").status() == 200
    expect departure(trip) == "Ann; Ben"
  })
}

test "a part that takes a corrected one's old name doesn't become that one" {
  is_regrouped = each(false, true)
  with_server(() => {
    (_, ben, trip) = set_up()
    expect ben.sign(trip, misspelled.replace(`"Tour",`, "")).status() == 201
    expect school.correct(trip, "activities", "Tour", "Walk").status() == 200
    plan = plan_of(trip)
    later = if is_regrouped { combine([trip, add_trip(plan, [])], plan).int_at("id") } else { trip }
    expect school.correct(later, "activities", "Lunch", "Tour").status() == 200
    expect departure(later) == "Ann; Ben lacks Walk"
  })
}

test "corrections on trips that were apart follow on from each other, in any order" {
  order = each([0, 1, 2], [0, 2, 1], [1, 0, 2], [1, 2, 0], [2, 0, 1], [2, 1, 0])
  names: List<Text> = ["Sceince Museum", "Science Museum", "City Science Museum", "City Museum"]
  with_server(() => {
    (ann, _, first) = set_up()
    plans = names.map(name => misspelled.replace("Sceince Museum", name))
    apart = [first, add_trip(plans[1], []), add_trip(plans[2], [])]
    for at in order {
      expect school.correct(apart[at], "destinations", names[at], names[at + 1]).status() == 200
    }

    together = combine(apart, plans[3]).int_at("id")
    expect ann.lacks(together) == "" and ann.page(together).int_at("corrections.size") == 3
  })
}

test "a correction changes nothing on an unrelated trip" {
  with_server(() => {
    (ann, _, trip) = set_up()
    other = add_trip(misspelled, [ann.child])
    before = ann.sign(other, misspelled).body
    expect send_correction(trip).status() == 200
    expect plan_of(other) == misspelled and ann.page(other).body == before
    expect ann.lacks(other) == "" and corrections_on(ann.page(other)) == ""
    set_plan(other, museum("Science Museum"))
    expect ann.lacks(other) == "Science Museum"
  })
}

test "a correction holds for the trips that are made from its own" {
  with_server(() => {
    (ann, ben, trip) = set_up()
    expect send_correction(trip).status() == 200
    halves = divided_into(trip, [draft(corrected, [ann.child]), draft(corrected, [ben.child])])
    expect departure(halves[0]) == "Ann"
    expect ben.sign(halves[1], misspelled).status() == 201 and departure(halves[1]) == "Ben"
    together = combine(halves, corrected).int_at("id")
    expect departure(together) == "Ann; Ben"
    for child in [ann, ben] {
      expect corrections_on(child.page(together)) == "Sceince Museum to Science Museum"
    }

    late = send_correction(trip)
    expect late.status() == 409 and late.text_at("code") == "trip_replaced"
  })
}

test "a trip that resumes another drops a correction as it would a slip" {
  with_server(() => {
    (ann, _, trip) = set_up()
    other = add_trip(misspelled, [ann.child])
    expect ann.sign(other, misspelled).status() == 201 and send_correction(trip).status() == 200
    together = combine([trip, other], corrected).int_at("id")
    expect school.correct(together, "transportation", "Bus", "Coach").status() == 200
    plan = corrected.replace("Bus", "Coach")
    again = divided_into(together, [resuming(trip, plan, [1, 2]), resuming(other, plan, [1])])
    expect ann.lacks(again[0]) == "" and ann.lacks(again[1]) == "Science Museum"
    expect corrections_on(ann.page(again[1])) == "Bus to Coach"
  })
}

// ## Withdrawals and refusals

// Tom is Ann's other guardian.
fn add_tom(ann: Family) -> Family {
  tom = add_person("Tom", "guardian")
  school.set_guardians(ann.child, [ann.guardian, tom.id])
  Family { child: ann.child, guardian: tom.id, client: tom.client }
}

test "a withdrawal holds until it's answered, whichever spellings are used" {
  (when, named) = each(("before", "Sceince"), ("after", "Sceince"), ("after", "Science"))
  answer = each("Sceince", "Science")
  with_server(() => {
    (ann, _, trip) = set_up()
    if when == "after" { expect send_correction(trip).status() == 200 }
    expect ann.withdraw(trip, museum("{named} Museum")).status() == 204
    if when == "before" { expect send_correction(trip).status() == 200 }
    expect ann.lacks(trip) == "Science Museum"
    expect parts_at(ann.page(trip), "withdrawals.0.parts") == "{named} Museum"

    question = ann.enter_slip(trip, museum("{answer} Museum"))
    expect question.text_at("code") == "was_withdrawn" and question.contains("Science Museum")
    expect ann.lacks(trip) == "Science Museum"
    expect ann.enter_slip(trip, museum("{answer} Museum"), signed_again: true).status() == 201
    expect ann.lacks(trip) == ""
  })
}

test "a refusal holds until it's answered, whichever spellings are used" {
  (named, answer) = (each("Sceince", "Science"), each("Sceince", "Science"))
  with_server(() => {
    (ann, ben, trip) = set_up()
    tom = add_tom(ann)
    if named == "Science" { expect send_correction(trip).status() == 200 }
    expect tom.refuse(trip, museum("{named} Museum")).status() == 201
    if named == "Sceince" { expect send_correction(trip).status() == 200 }
    expect ann.sign(trip, corrected).status() == 201 and ben.sign(trip, corrected).status() == 201
    expect departure(trip) == "Ben; Ann lacks Science Museum, refused Science Museum"
    expect parts_at(tom.page(trip), "refusals.0.parts") == "{named} Museum"
    expect tom.refuse(trip, museum("Sceince Museum")).text_at("code") == "not_in_plan"

    expect tom.enter_slip(trip, museum("{answer} Museum")).text_at("code") == "was_withdrawn"
    expect tom.sign(trip, museum("{answer} Museum")).status() == 201
    expect departure(trip) == "Ann; Ben"
  })
}

test "a no to the new spelling outlasts a correction to it" {
  with_server(() => {
    (ann, _, trip) = set_up()
    set_plan(trip, corrected)
    expect add_tom(ann).refuse(trip, museum("Science Museum")).status() == 201
    set_plan(trip, misspelled)
    expect ann.lacks(trip) == "" and send_correction(trip).status() == 200
    expect parts_at(ann.page(trip), "refused") == "Science Museum"
  })
}

// Maria withdraws the museum, or Tom refuses it, in its new spelling.
fn say_no(kind: Str, ann: Family, trip: Int) {
  if kind == "refusal" {
    expect add_tom(ann).refuse(trip, museum("Science Museum")).status() == 201
  } else {
    expect ann.withdraw(trip, museum("Science Museum")).status() == 204
  }
}

test "going back to the old spelling doesn't escape a no to the new one" {
  kind = each("withdrawal", "refusal")
  with_server(() => {
    (ann, _, trip) = set_up()
    expect send_correction(trip).status() == 200
    say_no(kind, ann, trip)
    set_plan(trip, misspelled)
    expect ann.lacks(trip) == "Sceince Museum"
  })
}

test "a no to the new spelling holds on a half that has the old one, or corrects it to a third" {
  kind = each("withdrawal", "refusal")
  with_server(() => {
    (ann, ben, trip) = set_up()
    halves = divided_into(trip, [draft(misspelled, [ann.child]), draft(misspelled, [ben.child])])
    expect send_correction(halves[0]).status() == 200
    say_no(kind, ann, halves[0])
    school.edit_trip(halves[1], draft(misspelled, [ann.child]))
    expect ann.lacks(halves[1]) == "Sceince Museum" and corrections_on(ann.page(halves[1])) == ""
    expect school.correct(halves[1], "destinations", "Sceince Museum", "Museum").status() == 200
    expect ann.lacks(halves[1]) == "Museum"
  })
}

test "dropping a correction doesn't escape a no to the new spelling" {
  kind = each("withdrawal", "refusal")
  with_server(() => {
    (ann, _, trip) = set_up()
    other = add_trip(misspelled, [])
    expect send_correction(other).status() == 200
    together = combine([trip, other], corrected).int_at("id")
    expect ann.lacks(together) == ""
    say_no(kind, ann, together)
    again = divided_into(together, [resuming(trip, misspelled, [1, 2]), draft(corrected, [])])
    expect ann.lacks(again[0]) == "Sceince Museum" and corrections_on(ann.page(again[0])) == ""
  })
}

test "a withdrawal may name the old spelling of what was signed for in the new one" {
  with_server(() => {
    (_, ben, trip) = set_up()
    expect send_correction(trip).status() == 200 and ben.sign(trip, corrected).status() == 201
    expect ben.withdraw(trip, museum("Sience Museum")).text_at("code") == "never_accepted"
    expect ben.withdraw(trip, museum("Sceince Museum")).status() == 204
    expect ben.lacks(trip) == "Science Museum"
  })
}

test "withdrawing everything takes each spelling from an earlier slip for another trip" {
  (signed, spelled) = (each("Sceince", "Science"), each("Sceince", "Science"))
  with_server(() => {
    (_, ben, trip) = set_up()
    plan = misspelled.replace("Sceince", spelled).replace("Bus", "Train")
    other = add_trip(plan, [ben.child])
    expect ben.sign(other, plan).status() == 201 and send_correction(trip).status() == 200
    expect ben.sign(trip, museum("{signed} Museum")).status() == 201
    expect ben.withdraw(trip).status() == 204 and ben.lacks(other) == ""
    expect ben.lacks(combine([trip, other], plan).int_at("id")) == "{spelled} Museum"
  })
}

test "a no that races with a correction holds for the new spelling, or isn't saved" {
  is_refusal = each(false, true)
  with_server(() => {
    (ann, _, trip) = set_up()
    statuses = simulate(only: [], () => tasks.map_index(2, turn => {
      if turn == 0 { return send_correction(trip).status() }
      named = museum("Sceince Museum")
      (if is_refusal { ann.refuse(trip, named) } else { ann.withdraw(trip, named) }).status()
    }))

    is_too_late = is_refusal and ann.page(trip).int_at("refusals.size") == 0
    expect statuses == [200, if is_too_late { 409 } else if is_refusal { 201 } else { 204 }]
    expect ann.lacks(trip) == if is_too_late { "" } else { "Science Museum" }
  })
}

// ## Corrections on trips that are combined

// Maria accepts all but the tour.
fn signed_for_lunch() -> (Family, Family, Int) {
  (maria, ben) = (school.add_anns_parents().0, school.add_family("Ben"))
  trip = add_trip(with_activities(["Tour", "Lunch"]), [maria.child])
  expect maria.sign(trip, with_activities(["Lunch"])).status() == 201
  (maria, ben, trip)
}

fn rename_tour_and_lunch(trip: Int) {
  correct_activity(trip, "Tour", "Walk")
  correct_activity(trip, "Lunch", "Tour")
}

test "the other trip's correction of a name doesn't reach the part that took that name here" {
  (is_before, to) = (each(true, false), each("Tour", "Walk"))
  with_server(() => {
    (ann, ben, trip) = signed_for_lunch()
    other = add_trip(with_activities(["tour"]), [ben.child])
    if is_before { correct_activity(other, "tour", to) }
    rename_tour_and_lunch(trip)
    if not is_before { correct_activity(other, "tour", to) }
    together = combine([trip, other], with_activities(["Walk", "Tour"])).int_at("id")
    expect ann.lacks(together) == "Walk"
  })
}

test "the same corrections on both halves come to the same as making them once" {
  with_server(() => {
    (ann, ben, trip) = signed_for_lunch()
    plan = plan_of(trip)
    school.edit_trip(trip, draft(plan, [ann.child, ben.child]))
    halves = divided_into(trip, [draft(plan, [ann.child]), draft(plan, [ben.child])])
    for half in halves { rename_tour_and_lunch(half) }
    expect ann.lacks(combine(halves, with_activities(["Walk", "Tour"])).int_at("id")) == "Walk"
  })
}

// ## Taking a correction back

// The trip has Hike and Swiming. This makes some of three corrections, from `first` up to `end`.
fn mistake_and_mend(trip: Int, first: Int, end: Int) {
  steps: List<(Str, Str)> = [("Hike", "Swim"), ("Swim", "Hike"), ("Swiming", "Swim")]
  for (from, to) in steps[first..end] { correct_activity(trip, from, to) }
}

fn hike_and_swiming() -> (Family, Family, Int) {
  (maria, tom) = school.add_anns_parents()
  (maria, tom, add_trip(with_activities(["Hike", "Swiming"]), [maria.child]))
}

test "a correction that's taken back counts for nothing, and its reversal only for slips between" {
  (made, accepted, lacking) = each(
    (0, "Hike", "Swim"),
    (1, "Hike", "Swim"),
    (1, "Swim Swiming", ""),
    (3, "Swim", "Hike"),
    (0, "Swim", "Hike"),
    (0, "Swiming", "Hike"),
  )

  with_server(() => {
    (maria, _, trip) = hike_and_swiming()
    mistake_and_mend(trip, 0, made)
    expect maria.sign(trip, with_activities(accepted.words().list())).status() == 201
    mistake_and_mend(trip, made, 3)
    expect maria.lacks(trip) == lacking
    expect corrections_on(maria.page(trip)) == "Hike to Swim; Swim to Hike; Swiming to Swim"
  })
}

test "a slip from while a mistake stood still counts for the word that's on it" {
  with_server(() => {
    (maria, _, trip) = hike_and_swiming()
    mistake_and_mend(trip, 0, 1)
    expect maria.sign(trip, with_activities(["Swim"])).status() == 201
    for (made, lacking) in [(1, "Swiming"), (2, "Swiming"), (3, "")] {
      if made > 1 { mistake_and_mend(trip, made - 1, made) }
      expect maria.lacks(trip) == lacking
    }
  })
}

test "a correction that was taken back works as before when it's made again" {
  with_server(() => {
    (maria, _, trip) = hike_and_swiming()
    expect maria.sign(trip, plan_of(trip)).status() == 201
    for _ in 0..2 {
      correct_activity(trip, "Hike", "Walk")
      expect maria.lacks(trip) == ""
      correct_activity(trip, "Walk", "hike")
      set_plan(trip, with_activities(["Hike", "Walk"]))
      expect maria.lacks(trip) == "Walk"
      set_plan(trip, with_activities(["Hike"]))
    }
  })
}

test "only the exact reversal takes a correction back" {
  with_server(() => {
    (maria, _, trip) = hike_and_swiming()
    expect maria.sign(trip, with_activities(["Hike"])).status() == 201
    correct_activity(trip, "Hike", "Swim")
    correct_activity(trip, "Swim", "Walk")
    correct_activity(trip, "Walk", "Hike")
    correct_activity(trip, "Swiming", "Swim")
    expect maria.lacks(trip) == ""
  })
}

test "a no keeps both spellings just if it came between a correction and its reversal" {
  (made, named, lacking) =
    each((0, "Hike", "Hike"), (1, "Swim", "Hike Swim"), (2, "Hike", "Hike"), (3, "Swim", "Swim"))
  is_refusal = each(false, true)
  with_server(() => {
    (maria, _, trip) = hike_and_swiming()
    expect maria.sign(trip, with_activities(["Hike", "Swim"])).status() == 201
    mistake_and_mend(trip, 0, made)
    no = json.object().put("activities", [named]).finish()
    _ = if is_refusal { maria.refuse(trip, no) } else { maria.withdraw(trip, no) }
    mistake_and_mend(trip, made, 3)
    expect maria.lacks(trip) == lacking
  })
}

test "a reversal takes back the same mistake from both halves, and leaves another half alone" {
  with_server(() => {
    (maria, _, trip) = hike_and_swiming()
    expect maria.sign(trip, with_activities(["Hike"])).status() == 201
    thirds = divided_into(trip, List.filled(3, draft(plan_of(trip), [maria.child])))
    for third in thirds { mistake_and_mend(third, 0, 1) }
    together = combine(thirds[..2], plan_of(thirds[0])).int_at("id")
    mistake_and_mend(together, 1, 3)
    expect maria.lacks(together) == "Swim" and maria.lacks(thirds[2]) == "Swiming"
  })
}

test "a reversal is still one on a trip that has dropped the mistake" {
  with_server(() => {
    (maria, _, trip) = hike_and_swiming()
    expect maria.sign(trip, with_activities(["Swim"])).status() == 201
    other = add_trip(plan_of(trip), [])
    mistake_and_mend(other, 0, 1)
    together = combine([trip, other], plan_of(other)).int_at("id")
    mistake_and_mend(together, 1, 3)
    plan = plan_of(together)
    again = divided_into(together, [resuming(trip, plan, [maria.child]), resuming(other, plan, [])])
    expect maria.lacks(again[0]) == "Hike"
  })
}

test "a no that an older build stored after a reversal doesn't keep the mistaken spelling" {
  older = database.Migrations.steps[..37]  // those up to add_refusal_spellings
  records: Sql = `
    insert into account (name, role) values ('Maria', 'guardian');
    insert into child (name, class) values ('Ann', '4A'), ('Bo', '4A');
    insert into guardianship values (1, 2), (2, 2);
    insert into trip (title, plan) values
      ('Outing', '{"dates":["2027-05-03"],"destinations":["Lake"],"activities":["Hike","Swim"]}');
    insert into seat values (1, 1), (1, 2);
    insert into slip (trip_id, child_id, guardian_id, recorded_by, accepted, recorded_at)
      select 1, child.id, 2, 2, plan, '2027-02-01' from trip, child;
    insert into correction (trip_id, kind, from_name, to_name, recorded_by, recorded_at) values
      (1, 'activities', 'Hike', 'Swim', 1, '2027-02-02'),
      (1, 'activities', 'Swim', 'Hike', 1, '2027-02-03');
    insert into withdrawal (trip_ids, child_id, guardian_id, recorded_by, parts, other_spellings)
      values (array[1], 1, 2, 2, '{"activities":["Hike"]}', '{"activities":["Swim"]}');
    insert into refusal (trip_id, child_id, guardian_id, recorded_by, parts, other_spellings)
      values (1, 2, 2, 2, '{"activities":["Hike"]}', '{"activities":["Swim"]}')
    `
  test_db.run(main.main, older, inserts: [records], () => {
    expect departure(1) == "Ann lacks Hike; Bo lacks Hike, refused Hike"
  })
}

test "an older build's withdrawal of everything doesn't keep a spelling that was taken back" {
  with_server(() => {
    maria = school.add_anns_parents().0
    trips = ["Hike", "Swim"].map(name => add_trip(with_activities([name]), [maria.child]))
    for trip in trips { expect maria.sign(trip, plan_of(trip)).status() == 201 }
    mistake_and_mend(trips[0], 0, 2)
    expect is_accepted("""
      insert into withdrawal (trip_ids, reached, child_id, guardian_id, recorded_by, other_spellings)
      values (array[{trips[0]}::bigint], array[{trips[0]}::bigint], {maria.child}, {maria.guardian},
        {maria.guardian}, jsonb_build_object('activities', array['Swim']))
      """)

    together = combine(trips, with_activities(["Hike", "Swim"])).int_at("id")
    expect maria.lacks(together) == "2030-05-03 Lake Bus Hike"
  })
}

test "a refusal that races with a reversal holds for the right spelling, or isn't saved" {
  with_server(() => {
    (maria, tom, trip) = hike_and_swiming()
    expect tom.sign(trip, plan_of(trip)).status() == 201
    mistake_and_mend(trip, 0, 1)
    statuses = simulate(only: [], () => tasks.map_index(2, turn => {
      if turn == 0 {
        return school.correct(trip, "activities", "Swim", "Hike").status()
      }

      maria.refuse(trip, `{"activities":["Swim"]}`).status()
    }))

    is_saved = maria.page(trip).int_at("refusals.size") == 1
    expect statuses == [200, if is_saved { 201 } else { 409 }]
    expect maria.lacks(trip) == if is_saved { "Hike" } else { "" }
  })
}

// ## A no that's older than a correction

fn going_to(name: Str) -> Text { with_activities([]).replace("Lake", "{name} Museum") }

fn correct_the_museum(trip: Int) { expect send_correction(trip).status() == 200 }

// Ben's trip is corrected, and combined with Ann's. `meanwhile` is given the combined trip, which
// is then divided back. Returns Ann's side, which keeps the new spelling without the correction.
fn corrected_and_undone(ann: Family, trip: Int, meanwhile: fn(Int)) -> Int {
  (ben, plan) = (school.add_family("Ben").child, going_to("Science"))
  other = add_trip(going_to("Sceince"), [ben])
  correct_the_museum(other)
  together = combine([trip, other], plan).int_at("id")
  meanwhile(together)
  divided_into(together, [resuming(trip, plan, [ann.child]), resuming(other, plan, [ben])])[0]
}

test "dropping a correction doesn't escape a refusal that stood when it came to bear" {
  (answered, refused) =
    each(("never", "Science Museum"), ("before", ""), ("after", "Science Museum"))
  with_server(() => {
    (maria, tom) = school.add_anns_parents()
    trip = add_trip(going_to("Sceince"), [maria.child])
    expect maria.refuse(trip, museum("Sceince Museum")).status() == 201
    if answered == "before" {
      expect maria.sign(trip, museum("Sceince Museum")).status() == 201
    }

    again = corrected_and_undone(maria, trip, together => {
      expect tom.sign(together, going_to("Science")).status() == 201
      if answered == "after" {
        expect maria.sign(together, museum("Sceince Museum")).status() == 201
      }
    })

    expect maria.lacks(again) == refused and maria.refused(again) == refused
    expect maria.sign(again, museum("Science Museum")).json_at("cleared") == "true"
  })
}

test "dropping a correction doesn't escape a withdrawal that stood when it came to bear" {
  with_server(() => {
    maria = school.add_anns_parents().0
    trip = add_trip(going_to("Science"), [maria.child])
    expect maria.sign(trip, going_to("Science")).status() == 201
    set_plan(trip, going_to("Sceince"))
    expect maria.sign(trip, going_to("Sceince")).status() == 201
    expect maria.withdraw(trip, museum("Sceince Museum")).status() == 204
    again = corrected_and_undone(maria, trip, _ => {})
    expect maria.lacks(again) == "Science Museum" and maria.refused(again) == ""
  })
}

// Ann is on the first, which has the misspelling.
fn divided_by_spelling(ann: Family, others: [Str]) -> List<Int> {
  ben = school.add_family("Ben").child
  trip = add_trip(going_to("Sceince"), [ann.child, ben])
  divided_into(
    trip,
    [draft(going_to("Sceince"), [ann.child])] + others.map(name => draft(going_to(name), [ben])),
  )
}

test "a refusal from before a correction holds on a half that already had the new spelling" {
  corrected_on = each(0, 2)
  with_server(() => {
    (maria, tom) = school.add_anns_parents()
    pieces = divided_by_spelling(maria, ["Science", "Sceince"])
    expect maria.refuse(pieces[0], museum("Sceince Museum")).status() == 201
    correct_the_museum(pieces[corrected_on])
    maria.move(pieces[0], pieces[1])
    expect parts_at(tom.sign(pieces[1], going_to("Science")), "refused") == "Science Museum"
    expect maria.enter_slip(pieces[1], going_to("Science")).text_at("code") == "was_withdrawn"
  })
}

test "a withdrawal of everything holds for the new spelling as one that names it does" {
  named = each(none, some(museum("Sceince Museum")))
  with_server(() => {
    maria = school.add_anns_parents().0
    pieces = divided_by_spelling(maria, ["Science"])
    maria.seat(pieces[1])
    expect maria.sign(pieces[1], going_to("Science")).status() == 201
    expect maria.sign(pieces[0], museum("Sceince Museum")).status() == 201
    expect maria.withdraw(pieces[0], named).status() == 204 and maria.lacks(pieces[1]) == ""
    correct_the_museum(pieces[0])
    expect maria.lacks(pieces[1]) == "Science Museum"
  })
}

test "a no follows corrections from one half to the next" {
  with_server(() => {
    maria = school.add_anns_parents().0
    pieces = divided_by_spelling(maria, ["Science", "City"])
    expect maria.refuse(pieces[0], museum("Sceince Museum")).status() == 201
    expect school.correct(pieces[1], "destinations", "Science Museum", "City Museum").status()
      == 200
    maria.seat(pieces[2])
    expect maria.refused(pieces[2]) == ""
    correct_the_museum(pieces[0])
    expect maria.refused(pieces[2]) == "City Museum"
  })
}

test "a refusal doesn't come back where it was answered, or where its maker accepts the new name" {
  accepted = each("Sceince", "Science")
  with_server(() => {
    maria = school.add_anns_parents().0
    pieces = divided_by_spelling(maria, ["Sceince"])
    expect maria.refuse(pieces[0], museum("Sceince Museum")).status() == 201
    expect maria.sign(pieces[0], going_to(accepted)).status() == 201
    correct_the_museum(pieces[1])
    set_plan(pieces[0], going_to("Science"))
    expect maria.refused(pieces[0]) == ""
  })
}

test "a refusal that's carried onto the other side has the spellings of either" {
  corrected_on = each(0, 1)
  with_server(() => {
    (maria, plan) = (school.add_anns_parents().0, going_to("Sceince"))
    old_trips = [add_trip(plan, [maria.child]), add_trip(plan, [])]
    expect maria.refuse(old_trips[0], museum("Sceince Museum")).status() == 201
    together = combine(old_trips, plan).int_at("id")
    again = divided_into(together, old_trips.map(trip => resuming(trip, plan, [maria.child])))
    correct_the_museum(again[corrected_on])
    set_plan(again[1 - corrected_on], going_to("Science"))
    for side in again { expect maria.refused(side) == "Science Museum" }
  })
}

test "a no from between a correction and its reversal keeps both, though it came from another half" {
  (is_between, refused) = each((true, "Hike Swim"), (false, "Hike"))
  with_server(() => {
    (maria, _, trip) = hike_and_swiming()
    halves = divided_into(trip, [draft(plan_of(trip), [maria.child]), draft(plan_of(trip), [])])
    mistake_and_mend(halves[1], 0, if is_between { 1 } else { 0 })
    expect maria.refuse(halves[0], `{"activities":["Hike"]}`).status() == 201
    mistake_and_mend(halves[1], if is_between { 1 } else { 0 }, 3)
    maria.move(halves[0], halves[1])
    expect maria.refused(halves[1]) == refused
  })
}

test "the other half's corrections don't make a no to one part a no to another" {
  with_server(() => {
    (maria, _, trip) = signed_for_lunch()
    expect maria.refuse(trip, `{"activities":["Lunch"]}`).status() == 201
    halves = divided_into(trip, List.filled(2, draft(plan_of(trip), [maria.child])))
    for half in halves { rename_tour_and_lunch(half) }
    expect maria.refused(halves[0]) == "Tour"
  })
}

fn hiking_and_swimming_at(name: Str) -> Text {
  with_activities(["Hike", "Swim"]).replace("Lake", "{name} Museum")
}

test "a guardian's yes to the new spelling answers their older no, even before the correction" {
  with_server(() => {
    ((maria, tom), ben) = (school.add_anns_parents(), school.add_family("Ben").child)
    (wrong, right) = (hiking_and_swimming_at("Sceince"), hiking_and_swimming_at("Science"))
    trip = add_trip(wrong, [maria.child, ben])
    halves = divided_into(trip, [draft(wrong, [maria.child]), draft(right, [ben])])
    expect tom.sign(halves[0], wrong).status() == 201
    expect maria.refuse(halves[0], museum("Sceince Museum")).status() == 201
    maria.seat(halves[1])
    expect maria.sign(halves[1], right).status() == 201
    correct_the_museum(halves[0])
    expect maria.lacks(halves[1]) == ""
    expect departure(halves[0]) == "Ann lacks Science Museum, refused Science Museum"
  })
}

test "a refusal of the new spelling from before the correction doesn't gain the old one" {
  with_server(() => {
    (maria, tom) = school.add_anns_parents()
    trip = add_trip(hiking_and_swimming_at("Sceince"), [maria.child])
    expect tom.sign(trip, plan_of(trip)).status() == 201
    set_plan(trip, museum("Science Museum"))
    expect maria.refuse(trip, museum("Science Museum")).status() == 201
    set_plan(trip, museum("Sceince Museum"))
    correct_the_museum(trip)
    expect departure(trip) == "Ann lacks Science Museum, refused Science Museum"
    set_plan(trip, museum("Sceince Museum"))
    expect departure(trip) == "Ann"
  })
}
