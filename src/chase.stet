// Whom the office has to chase: each guardian's requests for one trip.
import json { Json }
import sql { Row }
import server/db { Tx }
import server/http
import server/verbs { Verbs }
import ./access { AccountId, ChildId, Secretary, TripId }
import ./backgrounds
import ./batches
import ./children { Child }
import ./consent { History }
import ./histories { is_latest_history, load_history }
import ./names { Name }
import ./parts { Parts }
import ./requests
import ./trips { Trip }

pub fn add_routes(edit router: http.Router<Text>) {
  // The longest list has the largest plan 10,000 times, which is over 600 MB of JSON.
  router.with(http.Options { memory: 2 << 30 }, group => {
    group.query("GET /trips/:id/chase", show_chase)
  })
}

data Guardian is Json, Row { id: AccountId, name: Name }
data Owed is Json { child: Child, missing: Parts }

// A child's guardians share one Owed, since there may be ten of them and it may be large.
data Item is Json { guardian: Guardian, children: List<Frozen<Owed>> }
data Chase is Json { items: List<Item>, no_guardian: List<Child> }

spec fn shows(entry: Frozen<Owed>, request: requests.Request) -> Bool {
  entry.child == request.child and entry.missing == request.missing
}

fn owed_for(trip: Trip, batch: [Child], history: History) -> List<Frozen<Owed>> {
  requests.requests_for(trip, batch, history)
    .map(request => Frozen.of(Owed { child: request.child, missing: request.missing }))
}

fn by_guardian(guardians: [Guardian], owed: [Frozen<Owed>]) -> List<Item> {
  // Each guardian who's asked for anything is listed once, with all of their children's and no
  // more.
  claim every guardian: Guardian {
    result.count(item => item.guardian == guardian)
      == if owed.any(entry => entry.child.guardians.has(guardian.id)) {
        guardians.count(other => other == guardian)
      } else {
        0
      }
  }

  claim every item in result {
    item.children == owed.filter(entry => entry.child.guardians.has(item.guardian.id))
  }

  guardians
    .map(guardian => Item {
      guardian,
      children: owed.filter(entry => entry.child.guardians.has(guardian.id)),
    })
    .filter(item => not item.children.is_empty())
}

fn find_roster(edit tx: Tx, secretary: Secretary, ids: [ChildId]) -> List<Child> {
  tx.all<Child>(
    "select * from {children.seen_by(secretary.user)} where id = any({ids}) order by id"
  )
}

fn find_guardians(edit tx: Tx, secretary: Secretary, ids: [ChildId]) -> List<Guardian> {
  tx.all<Guardian>("""
    select id, name from {secretary.accounts()}
    where id in (select guardian_id from {secretary.guardianships()} where child_id = any({ids}))
    order by name, id
    """)
}

fn show_chase(secretary: Secretary, edit tx: Tx, id: TripId) -> Chase {
  // Each batch is judged as a guardian's own requests are, for this trip and on its own history.
  claim before requests.requests_for(trip, batch, history) {
    last trips.find_current(_, _, asked) returned found
      and asked == id
      and trip == found
      and requests.is_over(trip) returned false
      and is_latest_history(history, id, batch.map(child => child.id))
  }

  // No guardian or child is passed over.
  claim before by_guardian(listed, _) { last find_guardians returned found and listed == found }
  claim before by_guardian(_, _) {
    last find_roster returned roster and every child in roster {
      any requests.requests_for(_, batch, _) returned _ { batch.has(child) }
    }
  }

  // The guardians are given those requests, and no others.
  claim before by_guardian(_, owed) {
    every requests.requests_for returned asked {
      every request in asked {
        any entry in owed { shows(entry, request) }
      }
    }
  }

  claim before by_guardian(_, owed) {
    every entry in owed {
      any requests.requests_for returned asked {
        any request in asked { shows(entry, request) }
      }
    }
  }

  claim if succeeds {
    if requests.is_over returned true {
      result.items.is_empty() and result.no_guardian.is_empty()
    } else {
      last by_guardian returned items
        and result.items == items
        and last find_roster returned roster
        and result.no_guardian == roster.filter(child => child.guardians.is_empty())
    }
  }

  trip = trips.find_current(edit tx, secretary.user, id)
  if requests.is_over(trip, Clock.now()) { return Chase { items: [], no_guardian: [] } }

  roster = find_roster(edit tx, secretary, trip.children)
  guardians = find_guardians(edit tx, secretary, trip.children)
  background = backgrounds.load(edit tx, id)
  papers = batches.count_papers(edit tx, secretary.user, background, trip.children)
  var owed = List<Frozen<Owed>>()
  for batch in batches.split(roster, papers) {
    history = load_history(edit tx, secretary.user, background, batch.map(child => child.id))
    owed.append(owed_for(trip, batch, history))
  }

  Chase {
    items: by_guardian(guardians, owed),
    no_guardian: roster.filter(child => child.guardians.is_empty()),
  }
}
