// The teachers' departure list: who may go, and what the others lack.
import json { Json }
import server/db { Tx }
import server/http
import server/verbs { Verbs }
import ./access { Staff, TripId }
import ./children { Child }
import ./consent { History }
import ./names { Name }
import ./parts { Parts }
import ./slips
import ./trips

pub fn add_routes(edit router: http.Router<Text>) {
  router.query("GET /trips/:id/departure", show_departure)
}

data Lacking is Json { child: Child, missing: Parts }

data Departure is Json {
  title: Name,
  plan: Parts,
  cleared: List<Child>,
  not_cleared: List<Lacking>,
}

spec fn times_listed(child: Child, cleared: [Child], not_cleared: [Lacking]) -> Int {
  cleared.count(other => other == child) + not_cleared.count(other => other.child == child)
}

fn departure_list(title: Name, plan: Parts, roster: [Child], history: History) -> Departure {
  claim result.plan == plan
  claim every child in result.cleared { history.clears(child.id, plan) }
  claim every lacking in result.not_cleared {
    not history.clears(lacking.child.id, plan)
      and history.lacks_exactly(lacking.child.id, plan, lacking.missing)
  }

  // Nobody is left off, added or listed twice.
  claim every child: Child {
    times_listed(child, result.cleared, result.not_cleared) == roster.count(other => other == child)
  }

  var cleared = List<Child>(), not_cleared = List<Lacking>()
  for child in roster {
    missing = history.missing(child.id, plan)
    if missing.is_empty() {
      cleared.push(child)
    } else {
      not_cleared.push(Lacking { child, missing })
    }
  }

  Departure { title, plan, cleared, not_cleared }
}

fn show_departure(staff: Staff, edit tx: Tx, id: TripId) -> Departure {
  // The list is for the trip that was asked for, as it now stands, and on its own history.
  claim before departure_list(_, plan, _, history) {
    last trips.find_current(_, _, asked) returned trip
      and asked == id
      and plan == trip.plan.value
      and slips.is_latest_history(history, id, trip.children)
  }

  claim if succeeds { last departure_list returned list and result == list }

  trip = trips.find_current(edit tx, staff.user, id)
  roster = tx.all<Child>("""
    select * from {children.seen_by(staff.user)} where id = any({trip.children})
    order by class, name, id
    """)

  history = slips.load_history(edit tx, staff.user, id, trip.children)
  departure_list(trip.title, trip.plan.value, roster, history)
}
