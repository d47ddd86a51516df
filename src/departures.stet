// The teachers' departure list: who may go, and what the others lack.
import json { Json }
import server/db { Tx }
import server/http
import server/verbs { Verbs }
import ./access { ChildId, Staff, TripId }
import ./backgrounds
import ./batches
import ./children { Child }
import ./consent { History }
import ./histories { is_latest_history, load_history }
import ./names { Name }
import ./parts { Parts }
import ./trips

pub fn add_routes(edit router: http.Router<Text>) {
  // The longest list has the largest plan twice for each child, as `missing` and as `refused`.
  router.with(http.Options { memory: 512 << 20 }, group => {
    group.query("GET /trips/:id/departure", show_departure)
  })
}

data Lacking is Json { child: Child, missing: Parts, refused: Parts }

data Departure is Json {
  title: Name,
  plan: Parts,
  cleared: List<Child>,
  not_cleared: List<Lacking>,
}

spec fn times_listed(child: Child, cleared: [Child], not_cleared: [Lacking]) -> Int {
  cleared.count(other => other == child) + not_cleared.count(other => other.child == child)
}

// Some of the roster's children, sorted by whether they may go.
data Verdicts { cleared: List<Child>, not_cleared: List<Lacking> }

fn judge(plan: Parts, roster: [Child], history: History) -> Verdicts {
  claim every child in result.cleared { history.clears(child.id, plan) }
  claim every lacking in result.not_cleared {
    not history.clears(lacking.child.id, plan)
      and history.lacks_exactly(lacking.child.id, plan, lacking.missing)
      and history.refuses_exactly(lacking.child.id, plan, lacking.refused)
  }

  // Nobody is left off, added or listed twice.
  claim every child: Child {
    times_listed(child, result.cleared, result.not_cleared) == roster.count(other => other == child)
  }

  var cleared = List<Child>(), not_cleared = List<Lacking>()
  for child in roster {
    missing = history.missing(child.id, plan)
    if missing.is_empty() {
      cleared.push(child)
    } else {
      not_cleared.push(Lacking { child, missing, refused: history.refused(child.id, plan) })
    }
  }

  Verdicts { cleared, not_cleared }
}

fn find_roster(edit tx: Tx, staff: Staff, ids: [ChildId]) -> List<Child> {
  tx.all<Child>(
    "select * from {children.seen_by(staff.user)} where id = any({ids}) order by class, name, id"
  )
}

fn show_departure(staff: Staff, edit tx: Tx, id: TripId) -> Departure {
  // Each batch is judged for the trip that was asked for, as it now stands, and on its own history.
  claim before judge(plan, batch, history) {
    last trips.find_current(_, _, asked) returned trip
      and asked == id
      and plan == trip.plan.value
      and is_latest_history(history, id, batch.map(child => child.id))
  }

  // The reply has that plan and those verdicts, and no others.
  claim if succeeds {
    last trips.find_current returned trip and result.plan == trip.plan.value
  }

  claim if succeeds {
    every child in result.cleared {
      any judge returned some_of { some_of.cleared.has(child) }
    }
  }

  claim if succeeds {
    every lacking in result.not_cleared {
      any judge returned some_of { some_of.not_cleared.has(lacking) }
    }
  }

  claim if succeeds {
    last find_roster returned roster and every child: Child {
      times_listed(child, result.cleared, result.not_cleared)
        == roster.count(other => other == child)
    }
  }

  trip = trips.find_current(edit tx, staff.user, id)
  roster = find_roster(edit tx, staff, trip.children)
  background = backgrounds.load(edit tx, id)
  papers = batches.count_papers(edit tx, staff.user, background, trip.children)
  var cleared = List<Child>(), not_cleared = List<Lacking>()
  batched = batches.split(roster, papers)
  for at, batch in batched {
    invariant every child: Child {
      times_listed(child, cleared, not_cleared)
        == batched[..at].flat_map(done => done).count(other => other == child)
    }

    history = load_history(edit tx, staff.user, background, batch.map(child => child.id))
    verdicts = judge(trip.plan.value, batch, history)
    cleared.append(take verdicts.cleared)
    not_cleared.append(take verdicts.not_cleared)
  }

  Departure { title: trip.title, plan: trip.plan.value, cleared, not_cleared }
}
