// What a guardian is being asked to sign. It's worked out on each call, so it's never stale.
import json { Json }
import time { Date }
import server/db { Tx }
import server/http
import server/verbs { Verbs }
import ./access { TripId, User }
import ./children { Child }
import ./names { Name }
import ./parts { Parts }
import ./slips
import ./trips { Trip }

pub fn add_routes(edit router: http.Router<Text>) { router.query("GET /requests", list_requests) }

data Request is Json { trip_id: TripId, title: Name, plan: Parts, child: Child, missing: Parts }
data Requests is Json { items: List<Request> }

// The school's time zone isn't known, so a day lasts until it has ended everywhere, at UTC-12.
fn has_ended(date: Date, now: Moment) -> Bool { now - date.start_of_day() >= 36h }

fn list_requests(user: User, edit tx: Tx) -> Requests {
  own = tx.all<Child>(
    "select * from {children.seen_by(user)} where {user.id} = any(guardians) order by id"
  )
  own_ids = own.map(child => child.id)
  current = tx.all<Trip>("""
    select * from {trips.seen_by(user)}
    where id in (select trip_id from {user.seats()} where child_id = any({own_ids}))
      and cardinality(replaced_by) = 0
    order by id
    """)

  now = Clock.now()
  var items = List<Request>()
  for trip in current {
    plan = trip.plan.value
    if plan.dates.all(date => has_ended(date, now)) { continue }
    history = slips.load_history(edit tx, user, trip.id, own_ids)
    for child in own {
      if not trip.children.has(child.id) { continue }
      missing = history.missing(child.id, plan)
      if missing.is_empty() { continue }
      items.push(Request { trip_id: trip.id, title: trip.title, plan, child, missing })
    }
  }

  Requests { items }
}
