// What a guardian is being asked to sign. It's worked out on each call, so it's never stale.
import json { Json }
import time { Date }
import server/db { Tx }
import server/http
import server/verbs { Verbs }
import ./access { ChildId, TripId, User }
import ./backgrounds
import ./children { Child }
import ./consent { History }
import ./histories { is_latest_history, load_history }
import ./names { Name }
import ./parts { Part, Parts }
import ./trips { Trip }

pub fn add_routes(edit router: http.Router<Text>) { router.query("GET /requests", list_requests) }

pub data Request { trip_id: TripId, title: Name, plan: Parts, child: Child, missing: Parts }
Request is Json
data Requests is Json { items: List<Request> }

// The school's time zone isn't known, so a day lasts until it has ended everywhere, at UTC-12.
fn has_ended(date: Date, now: Moment) -> Bool { now - date.start_of_day() >= 36h }

pub fn is_over(trip: Trip, now: Moment) -> Bool {
  claim result == every date in trip.plan.value.dates {
    now.seconds() >= (date.day_number() + 1) * 86_400 + 43_200  // noon on the next day
  }

  trip.plan.value.dates.all(date => has_ended(date, now))
}

spec fn is_due(child: Child, trip: Trip, history: History) -> Bool {
  plan = trip.plan.value
  trip.children.has(child.id)
    and not history.clears(child.id, plan)
    and not any part: Part { plan.has(part) and history.is_refused(child.id, part) }
}

spec fn Request.is_exact(self, trip: Trip, history: History) -> Bool {
  @trip_id == trip.id
    and @plan == trip.plan.value
    and history.lacks_exactly(@child.id, trip.plan.value, @missing)
}

// While any part is refused the child isn't going, so there's nothing to ask.
fn to_ask_for(child: ChildId, plan: Parts, history: History) -> Parts? {
  if not history.refused(child, plan).is_empty() { return none }
  missing = history.missing(child, plan)
  if missing.is_empty() { none } else { missing }
}

pub fn requests_for(trip: Trip, own: [Child], history: History) -> List<Request> {
  claim every request in result { request.is_exact(trip, history) }

  // Each child who lacks something, and has nothing refused, is asked about once. Nobody else is.
  claim every child: Child {
    result.count(request => request.child == child)
      == if is_due(child, trip, history) { own.count(other => other == child) } else { 0 }
  }

  plan = trip.plan.value
  var items = List<Request>()
  for child in own {
    if not trip.children.has(child.id) { continue }
    missing = to_ask_for(child.id, plan, history) else continue
    items.push(Request { trip_id: trip.id, title: trip.title, plan, child, missing })
  }

  items
}

fn own_children(edit tx: Tx, user: User) -> List<Child> {
  tx.all<Child>(
    "select * from {children.seen_by(user)} where {user.id} = any(guardians) order by id"
  )
}

fn current_trips(edit tx: Tx, user: User, children: [ChildId]) -> List<Trip> {
  tx.all<Trip>("""
    select * from {trips.seen_by(user)}
    where id in (select trip_id from {user.seats()} where child_id = any({children}))
      and cardinality(replaced_by) = 0
    order by id
    """)
}

fn list_requests(user: User, edit tx: Tx) -> Requests {
  // No trip is passed over until it has ended.
  claim if succeeds {
    after current_trips returned found {
      every trip in found { is_over(trip) returned true or requests_for(trip) called }
    }
  }

  // Each is judged for the caller's children, on its own history.
  claim before requests_for(trip, own, history) {
    last own_children returned found
      and own == found
      and is_over(trip) returned false
      and is_latest_history(history, trip.id, own.map(child => child.id))
  }

  // The reply has those requests, and no others.
  claim if succeeds {
    every requests_for returned asked {
      every request in asked { result.items.has(request) }
    }
  }

  claim if succeeds {
    every request in result.items {
      any requests_for returned asked { asked.has(request) }
    }
  }

  own = own_children(edit tx, user)
  own_ids = own.map(child => child.id)
  current = current_trips(edit tx, user, own_ids)
  now = Clock.now()
  var items = List<Request>()
  for trip in current {
    if is_over(trip, now) { continue }
    background = backgrounds.load(edit tx, trip.id)
    history = load_history(edit tx, user, background, own_ids)
    items.append(requests_for(trip, own, history))
  }

  Requests { items }
}
