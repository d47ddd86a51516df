import keys
import tasks
import server/scenarios { Reply }
import ./school {
  Family, add_child, add_person, add_trip, combine, corrections_on, departure, divide, draft,
  parts_at, resuming, secretary, set_plan, with_server,
}

with scenarios
with Keys, keys.KeyChecks = school.fake_keys()

const misspelled: Str = `{"dates":["2030-05-03"],"destinations":["Sceince Museum"],`
  + `"transportation":["Bus"],"activities":["Tour","Lunch"]}`

const corrected: Str = `{"dates":["2030-05-03"],"destinations":["Science Museum"],`
  + `"transportation":["Bus"],"activities":["Tour","Lunch"]}`

const the_correction: Str =
  `{"kind":"destinations","from":" sceince museum ","to":"Science Museum"}`

// Ann and Ben are Maria's, and are on the trip. She has signed for all of it for Ann.
fn set_up() -> (Family, Family, Int) {
  maria = add_person("Maria", "guardian")
  ann = Family { child: add_child("Ann", [maria.id]), guardian: maria.id, client: maria.client }
  ben = Family { ..ann, child: add_child("Ben", [maria.id]) }
  trip = add_trip(misspelled, [ann.child, ben.child])
  expect ann.sign(trip, misspelled).status() == 201
  (ann, ben, trip)
}

fn send_correction(trip: Int) -> Reply {
  secretary().post("/trips/{trip}/corrections", the_correction)
}

fn Family.page(self, trip: Int) -> Reply { @client.get(@path(trip)) }

fn plan_of(trip: Int) -> Text { secretary().get("/trips/{trip}").json_at("plan") }

// ## Recording

test "a correction changes the plan, and is listed as the plan had it" {
  with_server(() => {
    (ann, _, trip) = set_up()
    reply = send_correction(trip)
    expect reply.status() == 200 and reply.body == secretary().get("/trips/{trip}").body
    expect reply.json_at("plan") == corrected and reply.json_at("children") == "[1,2]"
    page = ann.page(trip)
    expect page.json_at("corrections")
      == `[{"kind":"destinations","from":"Sceince Museum","to":"Science Museum","recorded_by":1,`
        + "\"recorded_at\":{page.json_at("corrections.0.recorded_at")}}]"
  })
}

test "a correction of case alone keeps the plan's order" {
  with_server(() => {
    (ann, _, trip) = set_up()
    reply = school.correct(trip, "activities", "Tour", "TOUR")
    expect reply.status() == 200 and reply.json_at("plan.activities") == `["TOUR","Lunch"]`
    expect ann.lacks(trip) == ""
  })
}

test "a name is corrected wherever the plan has it in that kind, and in no other kind" {
  with_server(() => {
    (ann, _, trip) = set_up()
    set_plan(trip, `{"transportation":["Tuor","Tour"],"activities":["TUOR","Lunch","tuor"]}`)
    expect parts_at(school.correct(trip, "activities", "Tuor", "Tour"), "plan")
      == "2030-05-03 Sceince Museum Tuor Tour Tour Lunch Tour"
    expect corrections_on(ann.page(trip)) == "TUOR to Tour"
  })
}

test "a correction that fails saves nothing" {
  with_server(() => {
    (ann, _, trip) = set_up()
    for (reply, code) in [
      (school.correct(trip, "destinations", "Zoo", "Park"), "not_in_plan"),
      (school.correct(trip, "activities", "Bus", "Coach"), "not_in_plan"),
      (school.correct(trip, "activities", "Tour", "lunch"), "already_in_plan"),
    ] {
      expect reply.status() == 409 and reply.text_at("code") == code
    }

    expect school.correct(trip, "dates", "2030-05-03", "2030-05-04").status() == 400
    expect school.correct(trip, "activities", "Tour", " ").status() == 400
    expect school.correct(trip, "activities", "Tour", "x".repeat(201)).status() == 400
    expect school.correct(trip, "activities", "", "Walk").status() == 400
    expect send_correction(99).status() == 404
    for client in [add_person("Tess", "teacher").client, ann.client] {
      expect client.post("/trips/{trip}/corrections", the_correction).status() == 403
    }

    expect plan_of(trip) == misspelled and corrections_on(ann.page(trip)) == ""
  })
}

test "a correction that's retried with its key is made once" {
  with_server(() => {
    (ann, _, trip) = set_up()
    (client, path) = (secretary().with_header("idempotency-key", "k"), "/trips/{trip}/corrections")
    (first, again) = (client.post(path, the_correction), client.post(path, the_correction))
    expect first.status() == 200 and again.status() == 200 and again.body == first.body
    expect send_correction(trip).text_at("code") == "not_in_plan"
    expect ann.page(trip).int_at("corrections.size") == 1
  })
}

test "of corrections that race, one for each name is made, and none is lost" {
  with_server(() => {
    (ann, _, trip) = set_up()
    statuses = simulate(only: [], () => tasks.map_index(3, turn => {
      if turn < 2 { return send_correction(trip).status() }
      school.correct(trip, "transportation", "Bus", "Coach").status()
    }))

    expect statuses[..2].sorted() == [200, 409] and statuses[2] == 200
    expect plan_of(trip) == corrected.replace("Bus", "Coach")
    expect ann.page(trip).int_at("corrections.size") == 2
  })
}

test "a correction that races with a combination holds for the new trip, or isn't saved" {
  with_server(() => {
    (ann, _, trip) = set_up()
    other = add_trip(corrected, [])
    replies = simulate(only: [], () => tasks.map_index(2, turn => {
      if turn == 0 { send_correction(trip) } else { combine([trip, other], corrected) }
    }))

    is_saved = ann.page(replies[1].int_at("id")).int_at("corrections.size") == 1
    expect replies[0].status() == if is_saved { 200 } else { 409 }
    expect plan_of(trip) == if is_saved { corrected } else { misspelled }
  })
}
