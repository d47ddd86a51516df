import keys
import server/scenarios { kill, start, wait }
import ./school { add_family, add_trip, asked_of, lake, set_plan, with_server, zoo }

with scenarios
with Keys, keys.KeyChecks = school.fake_keys()

test "a request follows the trip as it changes, and has the differences alone" {
  with_server(() => {
    (ann, bo) = (add_family("Ann"), add_family("Bo"))
    twin = school.add_child("Twin", [ann.guardian])
    trip = add_trip(lake, [ann.child, bo.child])
    expect asked_of(ann.client) == "Ann on 1: 2027-05-03 Lake Bus Hike Swim"
    _ = ann.sign(trip, lake)
    expect asked_of(ann.client) == ""

    set_plan(trip, `{"transportation":["Train"]}`)
    expect asked_of(ann.client) == "Ann on 1: Train"
    set_plan(trip, lake)
    expect asked_of(ann.client) == ""

    _ = school.combine([trip, add_trip(zoo, [twin])], zoo)
    expect asked_of(ann.client)
      == "Ann on 3: 2027-05-10 Zoo Tour; Twin on 3: 2027-05-10 Zoo Bus Tour"
  })
}

test "a teacher is asked about their own child, and no other" {
  with_server(() => {
    tess = school.add_person("Tess", "teacher")
    _ = add_trip(zoo, [add_family("Ann").child, school.add_child("Tom", [tess.id])])
    expect asked_of(tess.client) == "Tom on 1: 2027-05-10 Zoo Bus Tour"
  })
}

// The clock starts at 09:00 UTC on 1 March, when it's still 28 February in Hawaii.
test "nobody is asked about a trip that has ended" {
  with_server(() => {
    ann = add_family("Ann")
    _ = add_trip(`{"dates":["2027-02-28"],"destinations":["Zoo"]}`, [ann.child])
    _ = add_trip(`{"dates":["9999-12-31","2027-02-01"],"destinations":["Moon"]}`, [ann.child])
    expect asked_of(ann.client) == "Ann on 1: 2027-02-28 Zoo; Ann on 2: 9999-12-31 2027-02-01 Moon"
    kill()
    wait(3h)
    start([])
    expect asked_of(ann.client) == "Ann on 2: 9999-12-31 2027-02-01 Moon"
  })
}
