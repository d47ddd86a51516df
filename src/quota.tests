import json
import keys
import tasks
import server/scenarios
import server/test_db
import ./school { Family, add_family, add_trip, lake, secretary, swim, with_server }
import ./parts

with scenarios
with Keys, keys.KeyChecks = school.fake_keys()

// Saves slips for a trip of their own directly, which is far quicker than a request for each.
fn has_signed_before(family: Family, count: Int, plan: Str) {
  (trip, accepted) = (add_trip(lake, []), json.AsText(json.decode<parts.Parts>(plan)))
  with db.Pool = db.new_pool(), db.Db = test_db.of_scene() {
    db.transaction(tx => tx.execute("""
      insert into slip (trip_id, child_id, guardian_id, recorded_by, accepted)
      select {trip}, {family.child}, {family.guardian}, {family.guardian}, {accepted}
      from generate_series(1, {count}::int)
      """))
  }
}

test "a guardian records 10,000 papers for all of their children, and then only withdraws everything" {
  with_server(() => {
    (ann, bo) = (add_family("Ann"), add_family("Bo"))
    twin = Family { ..ann, child: school.add_child("Twin", [ann.guardian]) }
    has_signed_before(twin, 9_997, lake)
    trip = add_trip(lake, [ann.child, bo.child])
    expect ann.sign(trip, lake).status() == 201 and ann.withdraw(trip, swim).status() == 204

    // Of three at once, one gets the last place.
    statuses = tasks.map_index(3, _ => ann.sign(trip, swim).status())
    expect statuses.sorted() == [201, 409, 409]
    expect ann.sign(trip, lake).text_at("code") == "too_much_recorded"
    expect ann.withdraw(trip, swim).text_at("code") == "too_much_recorded"
    expect ann.lacks(trip) == "" and bo.sign(trip, lake).status() == 201

    expect ann.withdraw(trip).status() == 204
    expect school.departure(trip) == "Bo; Ann lacks 2027-05-03 Lake Bus Hike Swim"
  })
}

// They're stored as 10,271 bytes.
fn long_activities() -> Text {
  names = List.filled_by(50, n => "{n.zero_pad(2)}{"é".repeat(99)}")
  json.object().put("activities", names).finish()
}

test "a guardian's papers name up to 8 MB of parts" {
  with_server(() => {
    ann = add_family("Ann")
    long = long_activities()
    has_signed_before(ann, 778, long)
    trip = add_trip(lake, [ann.child])
    expect ann.sign(trip, long).status() == 201
    expect ann.sign(trip, lake).text_at("code") == "too_much_recorded"
  })
}

test "a refusal counts toward the 10,000 papers, and is stopped by them" {
  with_server(() => {
    ann = add_family("Ann")
    has_signed_before(ann, 9_999, lake)
    trip = add_trip(lake, [ann.child])
    expect ann.refuse(trip, swim).status() == 201
    for reply in [ann.refuse(trip, swim), ann.refuse(trip), ann.sign(trip, lake)] {
      expect reply.status() == 409 and reply.text_at("code") == "too_much_recorded"
    }
  })
}

test "a refusal of everything counts the whole plan toward the 8 MB" {
  with_server(() => {
    ann = add_family("Ann")
    has_signed_before(ann, 778, long_activities())
    trip = add_trip(lake, [ann.child])
    school.set_plan(trip, long_activities())
    expect ann.refuse(trip).status() == 201
    expect ann.refuse(trip).text_at("code") == "too_much_recorded"
  })
}

test "the other spellings that a no is stored with count toward the 8 MB" {
  (is_refusal, is_corrected) = (each(false, true), each(false, true))
  with_server(() => {
    ann = add_family("Ann")
    has_signed_before(ann, 778, long_activities())
    trip = add_trip(lake, [ann.child])
    if is_corrected {
      var name = "Swim"
      for next in json.decode<parts.Parts>(long_activities()).activities.map(long => "{long}") {
        expect school.correct(trip, "activities", name, next).status() == 200
        name = next
      }

      school.set_plan(trip, swim)
    }

    expect ann.sign(trip, swim).status() == 201
    _ = if is_refusal { ann.refuse(trip, swim) } else { ann.withdraw(trip, swim) }
    expect ann.sign(trip, swim).status() == if is_corrected { 409 } else { 201 }
  })
}
