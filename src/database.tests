// Sends plain statements, as a faulty route or another program might, to test the database's rules.
// Each test also has some that are accepted, to show that it's a rule that refuses the others.
import error
import keys
import sql
import server/scenarios
import server/test_db
import ./database
import ./main
import ./school { add_family, add_person, add_trip, draft, is_accepted, lake, with_server }

with scenarios
with Keys, keys.KeyChecks = school.fake_keys()

fn takes_slip(trip: Int, child: Int, guardian: Int, recorded_by: Int) -> Bool {
  is_accepted("""
    insert into slip (trip_id, child_id, guardian_id, recorded_by, accepted)
    values ({trip}, {child}, {guardian}, {recorded_by}, jsonb_build_object())
    """)
}

fn takes_withdrawal(trip: Int, child: Int, guardian: Int, recorded_by: Int) -> Bool {
  is_accepted("""
    insert into withdrawal (trip_ids, child_id, guardian_id, recorded_by)
    values (array[{trip}::bigint], {child}, {guardian}, {recorded_by})
    """)
}

fn takes_refusal(trip: Int, child: Int, guardian: Int, recorded_by: Int) -> Bool {
  is_accepted("""
    insert into refusal (trip_id, child_id, guardian_id, recorded_by, parts)
    values ({trip}, {child}, {guardian}, {recorded_by}, jsonb_build_object())
    """)
}

const admin = 1

fn takes_correction(trip: Int) -> Bool {
  is_accepted("""
    insert into correction (trip_id, kind, from_name, to_name, recorded_by)
    values ({trip}, 'activities', 'Swim', 'Swimming', {admin})
    """)
}

test "the database only takes the word of a child's own guardian, from them or a secretary" {
  with_server(() => {
    (ann, bo, teacher) = (add_family("Ann"), add_family("Bo"), add_person("Tess", "teacher").id)
    trip = add_trip(lake, [ann.child, bo.child])
    for guardian in [ann.guardian, bo.guardian, teacher, admin] {
      for recorded_by in [ann.guardian, bo.guardian, teacher, admin] {
        is_fair = guardian == ann.guardian and (recorded_by == guardian or recorded_by == admin)
        expect takes_slip(trip, ann.child, guardian, recorded_by) == is_fair
        expect takes_withdrawal(trip, ann.child, guardian, recorded_by) == is_fair
        expect takes_refusal(trip, ann.child, guardian, recorded_by) == is_fair
      }
    }
  })
}

test "the database never alters or deletes a refusal" {
  with_server(() => {
    ann = add_family("Ann")
    expect takes_refusal(add_trip(lake, [ann.child]), ann.child, ann.guardian, admin)
    expect not is_accepted("update refusal set recorded_by = guardian_id")
    expect not is_accepted("delete from refusal")
  })
}

test "the database never alters or deletes a correction" {
  with_server(() => {
    expect takes_correction(add_trip(lake, []))
    expect not is_accepted("update correction set to_name = 'Diving'")
    expect not is_accepted("delete from correction")
  })
}

test "the database refuses to change a trip once it has been replaced" {
  is_replaced = each(false, true)
  with_server(() => {
    (ann, bo) = (add_family("Ann"), add_family("Bo"))
    (older, trip) = (add_trip(lake, []), add_trip(lake, [ann.child]))
    if is_replaced {
      _ = school.divide(trip, [draft(lake, [ann.child]), draft(lake, [])])
    }

    for was_accepted in [
      is_accepted("update trip set title = 'Renamed' where id = {trip}"),
      is_accepted("insert into seat (trip_id, child_id) values ({trip}, {bo.child})"),
      is_accepted("delete from seat where trip_id = {trip}"),
      is_accepted("insert into trip_source (trip_id, source_id) values ({trip}, {older})"),
      takes_slip(trip, ann.child, ann.guardian, ann.guardian),
      takes_refusal(trip, ann.child, ann.guardian, ann.guardian),
      takes_correction(trip),
    ] {
      expect was_accepted == not is_replaced
    }

    expect takes_withdrawal(trip, ann.child, ann.guardian, ann.guardian)
  })
}

test "the database refuses a regrouping that loses a child, and never forgets one that it took" {
  with_server(() => {
    (ann, bo) = (add_family("Ann").child, add_family("Bo").child)
    (source, only_ann) = (add_trip(lake, [ann, bo]), add_trip(lake, [ann]))
    (both, empty) = (add_trip(lake, [ann, bo]), add_trip(lake, []))
    expect not is_accepted("insert into trip_source values ({only_ann}, {source})")
    expect is_accepted("insert into trip_source values ({both}, {source})")

    expect not is_accepted("update seat set trip_id = {empty} where trip_id = {source}")
    expect not is_accepted("update trip_source set trip_id = {empty}")
    expect not is_accepted("delete from trip_source")
  })
}

test "the database stores no token for the admin, and drops one that an older build stored" {
  older = database.Migrations.steps[..23]  // those before admin_has_no_stored_token
  test_db.run(main.main, older, inserts: ["update account set token_hash = 'old'"], () => {
    teacher = add_person("Tess", "teacher").id
    expect test_db.rows("select id from account where token_hash is not null") == [["{teacher}"]]
    expect is_accepted("update account set token_hash = 'new' where id = {teacher}")
    expect is_accepted(
      "update account set token_hash = 'other' where id = {admin}"
    ) fails error.Error { cause: :constraint("admin_has_no_stored_token"), .. }
  })
}

test "a withdrawal that an older build stored stands in the combination that it stored" {
  older = database.Migrations.steps[..24]  // those before index_papers_by_guardian
  records: Sql = `
    insert into account (name, role) values ('Maria', 'guardian');
    insert into child (name, class) values ('Ann', '4A');
    insert into guardianship values (1, 2);
    insert into trip (title, plan)
      select 'Outing', '{"dates":["2027-05-03"],"destinations":["Lake"],"activities":["Swim"]}'
      from generate_series(1, 3);
    insert into seat select id, 1 from trip;
    insert into slip (trip_id, child_id, guardian_id, recorded_by, accepted)
      select id, 1, 2, 2, plan from trip where id = 1;
    insert into withdrawal (trip_ids, child_id, guardian_id, recorded_by, parts)
      values (array[1], 1, 2, 2, '{"activities":["Swim"]}');
    insert into slip (trip_id, child_id, guardian_id, recorded_by, accepted)
      select id, 1, 2, 2, plan from trip where id = 2
    `
  combination: Sql = "insert into trip_source values (3, 1), (3, 2)"
  test_db.run(main.main, older, inserts: [records, combination], () => {
    expect school.departure(3) == "Ann lacks Swim"
  })
}
