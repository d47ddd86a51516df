// How corrections follow on from one another.
import sql { Row }
import ./access { TripId }
import ./parts { Part }
import ./past { Past }
import ./spelling { Correction, Respelling, Spellings }

pub data Made { trip_id: TripId, correction: Correction }
pub Made is Row

// A correction that links two names. `past` has the trips whose corrections held for its own.
data Link { trip_id: TripId, correction: Correction, from: Part, to: Part, past: Set<TripId> }

// `links` are oldest first, and `leaving` has their positions by the name that they correct.
data Chains { links: List<Link>, leaving: Map<Part, List<Size>> = Map(), reuses: Set<Size> = Set() }

// A link reuses a name if its trip had already corrected that name to another. So does the same
// correction on a trip that was apart.
fn Chains.new(take links: List<Link>) -> Chains {
  var chains = Chains { links }
  for at, link in chains.links { chains.leaving.get_or_insert(link.from, []).push(at) }
  for at, link in chains.links {
    if not chains.from(link.to).any(earlier => chains.knew(at, earlier)) { continue }
    chains.reuses.extend(
      chains.from(link.from)
        .filter(twin => chains.links[twin].to == link.to and not chains.knew(at, twin))
    )
  }

  chains
}

fn Chains.from(self, part: Part) -> List<Size> { @leaving.get(part) else [] }

fn Chains.knew(self, at: Size, other: Size) -> Bool {
  other < at and @links[at].past.has(@links[other].trip_id)
}

// A correction never leads on to one that it knew of, since a name that has been corrected is free
// for another part. Between trips that were apart the order doesn't matter. But once one of them
// has reused a name, the other doesn't mean the same part by it.
fn Chains.leads_to(self, at: Size, next: Size) -> Bool {
  @knew(next, at) or not (@knew(at, next) or @reuses.has(at))
}

// The link at `first`, and all that follow on from it.
fn Chains.starting_at(self, first: Size) -> List<Size> {
  var found = Set.of([first]), waiting: List<Size> = [first]
  while waiting.pop() is some(at) {
    for next in @from(@links[at].to) {
      if not @knew(first, next) and @leads_to(at, next) and found.add(next) { waiting.push(next) }
    }
  }

  found.keys().sorted()
}

// `made` is oldest first. One that only changes the case links nothing.
pub fn chained(made: [Made], its_past: Past) -> Spellings {
  chains = Chains(made.filter_map(row => {
    (from, to) = (row.correction.old_part(), row.correction.new_part())
    if from == to { return none }
    Link {
      trip_id: row.trip_id,
      correction: row.correction,
      from,
      to,
      past: its_past.up_to(row.trip_id),
    }
  }))

  Spellings {
    respellings: List.filled_by(chains.links.size, first => Respelling {
      kind: chains.links[first].correction.kind,
      from: chains.links[first].correction.from,
      later: chains.starting_at(first).map(at => chains.links[at].correction.to),
    }),
  }
}
