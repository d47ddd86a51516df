// Whom the office has to chase: each guardian's requests for one trip.
import json { Json }
import sql { Row }
import server/db { Tx }
import server/http
import server/verbs { Verbs }
import ./access { AccountId, ChildId, Secretary, TripId }
import ./children { Child }
import ./consent { History }
import ./departures
import ./names { Name }
import ./parts { Parts }
import ./requests
import ./slips
import ./trips { Trip }

pub fn add_routes(edit router: http.Router<Text>) {
  // The longest list has the largest plan 10,000 times, which is over 600 MB of JSON.
  router.with(http.Options { memory: 2 << 30 }, group => {
    group.query("GET /trips/:id/chase", show_chase)
  })
}

data Guardian is Json, Row { id: AccountId, name: Name }
data Owed is Json { child: Child, missing: Parts }

// A child's guardians share one Owed, since there may be ten of them and it may be large.
data Item is Json { guardian: Guardian, children: List<Frozen<Owed>> }
data Chase is Json { items: List<Item>, no_guardian: List<Child> }

fn owed_for(trip: Trip, batch: [Child], history: History) -> List<Frozen<Owed>> {
  requests.requests_for(trip, batch, history)
    .map(request => Frozen.of(Owed { child: request.child, missing: request.missing }))
}

fn by_guardian(guardians: [Guardian], owed: [Frozen<Owed>]) -> List<Item> {
  guardians
    .map(guardian => Item {
      guardian,
      children: owed.filter(entry => entry.child.guardians.has(guardian.id)),
    })
    .filter(item => not item.children.is_empty())
}

fn find_roster(edit tx: Tx, secretary: Secretary, ids: [ChildId]) -> List<Child> {
  tx.all<Child>(
    "select * from {children.seen_by(secretary.user)} where id = any({ids}) order by id"
  )
}

fn find_guardians(edit tx: Tx, secretary: Secretary, ids: [ChildId]) -> List<Guardian> {
  tx.all<Guardian>("""
    select id, name from {secretary.accounts()}
    where id in (select guardian_id from {secretary.guardianships()} where child_id = any({ids}))
    order by name, id
    """)
}

fn show_chase(secretary: Secretary, edit tx: Tx, id: TripId) -> Chase {
  trip = trips.find_current(edit tx, secretary.user, id)
  if requests.is_over(trip, Clock.now()) { return Chase { items: [], no_guardian: [] } }

  roster = find_roster(edit tx, secretary, trip.children)
  guardians = find_guardians(edit tx, secretary, trip.children)
  papers = slips.count_papers(edit tx, secretary.user, id, trip.children)
  var owed = List<Frozen<Owed>>()
  for batch in departures.in_batches(roster, papers) {
    history = slips.load_history(edit tx, secretary.user, id, batch.map(child => child.id))
    owed.append(owed_for(trip, batch, history))
  }

  Chase {
    items: by_guardian(guardians, owed),
    no_guardian: roster.filter(child => child.guardians.is_empty()),
  }
}
