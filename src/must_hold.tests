// Harm that must never happen, tried on drawn histories. These compare the server with itself, so
// they share no mistake with the model in office.tests.
import json
import keys
import random
import server/scenarios
import ./school { Family, add_child, add_person, draft, secretary, with_server }

with scenarios
with Keys, keys.KeyChecks = school.fake_keys()

const activities: List<Text> = ["Hike", "Swim", "Row", "Climb"]

// No drawn history has this one.
const new_name: Text = "Dive"

fn only(named: [Text]) -> Text { json.object().put("activities", named).finish() }

fn plan_with(named: [Text]) -> Text {
  json.object()
    .put("dates", ["2030-05-03"])
    .put("destinations", ["Lake"])
    .put("activities", named)
    .finish()
}

fn activities_at(reply: scenarios.Reply, path: Str) -> List<Text> {
  json.decode<List<Text>>(reply.json_at("{path}.activities"))
}

fn planned(trip: Int) -> List<Text> { activities_at(secretary().get("/trips/{trip}"), "plan") }

fn ids_on(trip: Int, field: Str) -> List<Int> {
  json.decode<List<Int>>(secretary().get("/trips/{trip}").json_at(field))
}

// Maria's twins are on the same trips and have the same papers, until a test treats them apart.
// `trips` are the current ones.
data Term { rng: random.Rng, twins: List<Family>, trips: List<Int> }

fn Term.any_trip(edit self) -> Int { @trips[@rng.below(@trips.size)] }

fn Term.some_of(edit self, names: [Text]) -> List<Text> {
  var drawn = copy names
  @rng.shuffle(edit drawn)
  drawn.truncate(1 + @rng.below(2))
  drawn
}

fn Term.both(self) -> List<Int> { @twins.map(twin => twin.child) }

fn Term.seat_both(self, trip: Int, is_seated: Bool = true) {
  roster = if is_seated { @both() } else { [] }
  school.edit_trip(trip, json.object().put("children", roster).finish())
}

// A withdrawal may be turned down, which leaves the twins alike too.
fn Term.record_a_paper(edit self, trip: Int) {
  (kind, named, refused) = (@rng.below(8), @some_of(activities), @some_of(planned(trip)))
  @seat_both(trip)
  for twin in @twins {
    match kind {
      0..=3 => expect twin.sign(trip, only(named)).status() == 201
      4..=5 => expect twin.refuse(trip, only(refused)).status() == 201
      6 => _ = twin.withdraw(trip, only(named))
      else => _ = twin.withdraw(trip)
    }
  }

  if @rng.chance(0.5) { @seat_both(trip, false) }
}

fn Term.combine(edit self) {
  if @trips.size < 2 { return }
  @rng.shuffle(edit @trips)
  sources = @trips.split_off(@trips.size - 2)
  @trips.push(school.combine(sources, plan_with(@some_of(activities))).int_at("id"))
}

// Each half may resume any of the trips that this one was made from.
fn Term.divide(edit self, trip: Int) {
  sources = ids_on(trip, "made_from")
  made = school.divide(trip, [ids_on(trip, "children"), []].map(roster => {
    plan = plan_with(@some_of(activities))
    resumed = @rng.choice(sources) else return draft(plan, roster)
    if @rng.chance(0.7) { school.resuming(resumed, plan, roster) } else { draft(plan, roster) }
  }))

  @trips.retain(other => other != trip)
  @trips.extend([made.int_at("trips.0.id"), made.int_at("trips.1.id")])
}

// Returns the old name and the new.
fn Term.correct(edit self, trip: Int) -> (Text, Text) {
  plan = planned(trip)
  (from, to) = (@some_of(plan)[0], @some_of(activities.filter(name => not plan.has(name)))[0])
  expect school.correct(trip, "activities", from, to).status() == 200
  (from, to)
}

fn Term.change_a_trip(edit self) {
  trip = @any_trip()
  match @rng.below(7) {
    0..=2 => @combine()
    3..=4 => @divide(trip)
    else => _ = @correct(trip)
  }
}

// It begins with two halves of one trip, and an unrelated trip.
fn drawn_term(seed: Int) -> Term {
  maria = add_person("Maria", "guardian")
  twins = ["Ann", "Eve"].map(name => {
    Family { child: add_child(name, [maria.id]), guardian: maria.id, client: maria.client }
  })

  trips = List.filled_by(2, at => school.add_trip(plan_with(activities[at..at + 2]), []))
  var term = Term { rng: random.new(seed), twins, trips }
  term.divide(trips[0])
  for _ in 0..14 {
    if term.rng.chance(0.6) { term.record_a_paper(term.any_trip()) } else { term.change_a_trip() }
  }

  term
}

data Standing { missing: Set<Text>, refused: Set<Text> }

// How each twin would stand if they were on the trip, and it had every activity.
fn Term.standings(self, trip: Int) -> List<Standing> {
  (plan, roster) = (planned(trip), ids_on(trip, "children"))
  school.edit_trip(trip, draft(plan_with(activities + [new_name]), @both()))
  found = @twins.map(twin => {
    page = twin.client.get(twin.path(trip))
    Standing {
      missing: Set.of(activities_at(page, "missing")),
      refused: Set.of(activities_at(page, "refused")),
    }
  })

  school.edit_trip(trip, draft(plan_with(plan), roster))
  found
}

test "withdrawing everything leaves no more consent than naming each part would" {
  set_time_limit(5m)
  seed = each(0..24)
  with_server(() => {
    var term = drawn_term(seed)
    for signed_for in copy term.trips {
      if term.rng.chance(0.3) { continue }
      term.seat_both(signed_for)
      accepts = only(term.some_of(activities) + term.some_of(activities))
      for twin in term.twins { expect twin.sign(signed_for, accepts).status() == 201 }
    }

    trip = term.any_trip()
    _ = term.twins[0].withdraw(trip)
    for name in activities { _ = term.twins[1].withdraw(trip, only([name])) }
    for _ in 0..3 {
      for other in term.trips {
        standings = term.standings(other)
        expect standings[0].missing.has_all(standings[1].missing)
      }

      term.change_a_trip()
    }
  })
}

test "a correction that's taken back at once changes nothing" {
  set_time_limit(5m)
  seed = each(0..12)
  with_server(() => {
    var term = drawn_term(seed)
    trip = term.any_trip()
    term.seat_both(trip)
    right = term.some_of(planned(trip))[0]
    expect term.twins[0].sign(trip, only([right])).status() == 201
    expect term.twins[1].sign(trip, only([new_name])).status() == 201
    before = term.standings(trip)
    expect school.correct(trip, "activities", right, new_name).status() == 200
    expect school.correct(trip, "activities", new_name, right).status() == 200
    expect term.standings(trip) == before
  })
}

test "a correction that has been taken back clears nobody for the mistaken spelling" {
  set_time_limit(5m)
  seed = each(0..12)
  with_server(() => {
    var term = drawn_term(seed)
    var trip = term.any_trip()
    right = term.some_of(planned(trip))[0]
    expect school.correct(trip, "activities", right, new_name).status() == 200
    for _ in 0..3 { term.record_a_paper(trip) }
    term.seat_both(trip)
    expect term.twins[0].sign(trip, only(activities)).status() == 201
    if term.rng.chance(0.5) {
      other = term.trips.first_where(id => id != trip) else school.add_trip(plan_with([]), [])
      trip = school.combine([trip, other], plan_with([new_name])).int_at("id")
    }

    expect school.correct(trip, "activities", new_name, right).status() == 200
    term.trips = [trip]
    term.divide(trip)
    for half in term.trips { expect term.standings(half)[0].missing.has(new_name) }
  })
}

test "resuming a trip that a child wasn't on never frees them from a refusal" {
  set_time_limit(5m)
  seed = each(0..24)
  with_server(() => {
    var term = drawn_term(seed)
    for _ in 0..2 {
      term.trips.push(school.add_trip(plan_with(term.some_of(activities)), []))
      term.rng.shuffle(edit term.trips)
      (own, other) = (term.trips[0], term.trips[1])
      term.seat_both(own)
      refused = only(term.some_of(planned(own)))
      for twin in term.twins { expect twin.refuse(own, refused).status() == 201 }
      if term.rng.chance(0.5) { _ = term.correct(own) }
      term.record_a_paper(own)

      term.seat_both(other, false)
      plan = plan_with(term.some_of(activities))
      together = school.combine([own, other], plan).int_at("id")
      if term.rng.chance(0.5) { _ = term.correct(together) }
      term.record_a_paper(together)
      term.seat_both(together)
      before = term.standings(together)[0].refused

      halves = [school.resuming(other, plan, []), school.resuming(own, plan, term.both())]
      made = school.divide(together, halves)
      term.trips[0] = made.int_at("trips.0.id")
      term.trips[1] = made.int_at("trips.1.id")
      expect term.standings(term.trips[0])[0].refused.has_all(before)
    }
  })
}

// Ann's guardian says no just before the correction, and Eve's just after it.
test "a no that still stands holds for a new spelling as if it had been recorded afterward" {
  set_time_limit(5m)
  seed = each(0..24)
  with_server(() => {
    var term = drawn_term(seed)
    trip = term.any_trip()
    old_name = term.some_of(planned(trip))[0]
    for other in copy term.trips {
      term.seat_both(other)
      accepts = only(if other == trip { [old_name] } else { [new_name] })
      for twin in term.twins { expect twin.sign(other, accepts).status() == 201 }
      term.seat_both(other, other == trip or term.rng.chance(0.3))
    }

    for turn, named in [old_name, new_name] {
      if turn == 1 {
        expect school.correct(trip, "activities", old_name, new_name).status() == 200
      }

      twin = term.twins[turn]
      match seed % 3 {
        0 => expect twin.refuse(trip, only([named])).status() == 201
        1 => expect twin.withdraw(trip, only([named])).status() == 204
        else => expect twin.withdraw(trip).status() == 204
      }
    }

    for _ in 0..3 {
      for other in term.trips {
        [ann, eve] = term.standings(other) else panic("there are two twins")
        expect ann.missing.has(new_name) == eve.missing.has(new_name)
        expect ann.refused.has(new_name) == eve.refused.has(new_name)
      }

      if term.rng.chance(0.5) { term.combine() } else { term.divide(term.any_trip()) }
    }
  })
}
