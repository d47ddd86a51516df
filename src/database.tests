// Sends plain statements, as a faulty route or another program might, to test the database's rules.
// Each test also has some that are accepted, to show that it's a rule that refuses the others.
import error
import keys
import sql
import server/scenarios
import server/test_db
import ./school { add_family, add_person, add_trip, lake, with_server }

with scenarios
with Keys, keys.KeyChecks = school.fake_keys()

fn is_accepted(statement: sql.Statement) -> Bool {
  with db.Pool = db.new_pool(), db.Db = test_db.of_scene() {
    db.transaction(tx => tx.execute(statement)) catch error.Error { status: 500, .. } {
      return false
    }
  }

  true
}

fn takes_slip(trip: Int, child: Int, guardian: Int, recorded_by: Int) -> Bool {
  is_accepted("""
    insert into slip (trip_id, child_id, guardian_id, recorded_by, accepted)
    values ({trip}, {child}, {guardian}, {recorded_by}, jsonb_build_object())
    """)
}

fn takes_withdrawal(trip: Int, child: Int, guardian: Int, recorded_by: Int) -> Bool {
  is_accepted("""
    insert into withdrawal (trip_ids, child_id, guardian_id, recorded_by)
    values (array[{trip}::bigint], {child}, {guardian}, {recorded_by})
    """)
}

const admin = 1

test "the database only takes the word of a child's own guardian, from them or a secretary" {
  with_server(() => {
    (ann, bo, teacher) = (add_family("Ann"), add_family("Bo"), add_person("Tess", "teacher").id)
    trip = add_trip(lake, [ann.child, bo.child])
    for guardian in [ann.guardian, bo.guardian, teacher, admin] {
      for recorded_by in [ann.guardian, bo.guardian, teacher, admin] {
        is_fair = guardian == ann.guardian and (recorded_by == guardian or recorded_by == admin)
        expect takes_slip(trip, ann.child, guardian, recorded_by) == is_fair
        expect takes_withdrawal(trip, ann.child, guardian, recorded_by) == is_fair
      }
    }
  })
}
