// Which corrections are in force for a trip, and how they follow on from one another.
import sql { Row }
import ./access { TripId }
import ./parts { Part, Parts }
import ./past { Graph }
import ./spelling { Correction, Later, Period, Respelling, Spellings }

pub data Made { trip_id: TripId, correction: Correction }
pub Made is Row

// A correction, as a link in a chain of spellings. `counted` has the trips whose corrections held
// for its own. A reversal has the positions of those that it `takes_back`, and the `period` since
// the first of them.
pub data Link {
  trip_id: TripId,
  correction: Correction,
  from: Part,
  to: Part,
  counted: Frozen<Set<TripId>>,
  takes_back: List<Size> = [],
  period: Period? = none,
}

pub fn Link.is_reversal(self) -> Bool { @period is not none }

// All the corrections in a graph of trips, oldest first. Others refer to them by position.
// `leaving` has those that link two names, by the one that they correct.
pub type CorrectionLog { pub readonly links: List<Link>, leaving: Map<Part, List<Size>> }

// Whether one is a reversal goes by its own trip, so it stays one where the first is dropped.
pub fn CorrectionLog.new(made: [Made], graph: Graph) -> CorrectionLog {
  var links = List<Link>(), counted_for = Map<TripId, Frozen<Set<TripId>>>()
  var by_change = Map<(Part, Part), List<Size>>(), leaving = Map<Part, List<Size>>()
  for Made { trip_id, correction } in made {
    (from, to) = (correction.old_part(), correction.new_part())
    counted = copy counted_for.get_or_insert_by(trip_id, () => Frozen.of(graph.counted([trip_id])))
    known = ((by_change.get((to, from)) else []) + (by_change.get((from, to)) else [])).filter(
      at => counted.has(links[at].trip_id)
    )
    takes_back = not_taken_back(links, known)
      .filter(at => { links[at].from == to and not links[at].is_reversal() })

    period = takes_back.first().map(first => Period {
      start: links[first].correction.recorded_at,
      end: correction.recorded_at,
    })

    by_change.get_or_insert((from, to), []).push(links.size)
    if from != to { leaving.get_or_insert(from, []).push(links.size) }
    links.push(Link { trip_id, correction, from, to, counted, takes_back, period })
  }

  CorrectionLog { links, leaving }
}

// One that only changes the case links no names, so it's left out too.
fn not_taken_back(links: [Link], holding: [Size]) -> List<Size> {
  taken_back = Set.of(holding.flat_map(at => links[at].takes_back))
  holding.filter(at => links[at].from != links[at].to and not taken_back.has(at))
}

// Those that link two names, whether or not they've been taken back.
pub fn CorrectionLog.linking(self) -> List<Size> {
  List.filled_by(@links.size, at => Size(at)).filter(at => @links[at].from != @links[at].to)
}

// Those that correct any of these parts to another.
pub fn CorrectionLog.starting_in(self, parts: Parts) -> List<Size> {
  parts.list().flat_map(part => @leaving.get(part) else [])
}

// Those that were made on any of these trips.
pub fn CorrectionLog.holding(self, counted: Set<TripId>) -> List<Size> {
  List.filled_by(@links.size, at => Size(at)).filter(at => counted.has(@links[at].trip_id))
}

pub fn CorrectionLog.in_force(self, holding: [Size]) -> List<Size> {
  not_taken_back(@links, holding)
}

// Those that are in force for any of these trips, among the ones that `is_wanted`.
pub fn CorrectionLog.in_force_on_any(
  self,
  graph: Graph,
  ids: [TripId],
  is_wanted: fn(Link) -> Bool,
) -> List<Size> {
  if @links.is_empty() { return [] }
  found = ids.flat_map(id => {
    @in_force(@holding(graph.counted([id])).filter(at => is_wanted(@links[at])))
  })

  Set.of(found).keys().sorted()
}

// ## Following on

// `leaving` has the links that are in force, by the name that they correct.
pub type Chains { links: [Link], leaving: Map<Part, List<Size>> = Map(), reuses: Set<Size> = Set() }

// A link reuses a name if its trip had already corrected that name to another. So does the same
// correction on a trip that was apart.
pub fn Chains.new(links: [Link], in_force: [Size]) -> Chains {
  var chains = Chains { links }
  for at in in_force { chains.leaving.get_or_insert(links[at].from, []).push(at) }
  for at in in_force {
    link = links[at]
    if chains.from(link.to)
        .any(other => chains.knew(at, other) and not links[other].is_reversal()) {
      chains.reuses.extend(
        chains.from(link.from)
          .filter(twin => links[twin].to == link.to and not chains.knew(at, twin))
      )
    }
  }

  chains
}

fn Chains.from(self, part: Part) -> List<Size> { @leaving.get(part) else [] }

fn Chains.knew(self, at: Size, other: Size) -> Bool {
  other < at and @links[at].counted.has(@links[other].trip_id)
}

// A correction never leads on to one that it knew of, since a name that has been corrected is free
// for another part. Between trips that were apart the order doesn't matter. But once one of them
// has reused a name, the other doesn't mean the same part by it, and a reversal only means its own.
fn Chains.leads_to(self, at: Size, next: Size) -> Bool {
  @knew(next, at) or not (@knew(at, next) or @reuses.has(at) or @links[next].is_reversal())
}

// The link at `first`, and all that follow on from it, as long as each `counts`. Each comes with
// the period that all the reversals on the way have in common.
fn Chains.starting_at(self, first: Size, counts: fn(Size) -> Bool) -> List<(Size, Period?)> {
  if not counts(first) { return [] }
  var waiting: List<(Size, Period?)> = [(first, @links[first].period)]
  var found = Set.of(waiting)
  while waiting.pop() is some((at, period)) {
    for next in @from(@links[at].to) {
      if @knew(first, next) or not @leads_to(at, next) { continue }
      shared = spelling.overlap(period, @links[next].period)
      if shared is some(both) and both.start > both.end { continue }
      if counts(next) and found.add((next, shared)) { waiting.push((next, shared)) }
    }
  }

  found.keys().sorted_by(((at, _)) => at)
}

// The same for several at once, without the periods. It only asks once whether each `counts`.
pub fn Chains.starting_at_any(self, firsts: [Size], counts: fn(Size) -> Bool) -> List<Size> {
  var verdicts = Map<Size, Bool>(), found = Set<Size>()
  for first in firsts {
    onward = @starting_at(first, at => verdicts.get_or_insert_by(at, () => counts(at)))
    for (at, _) in onward { found.add(at) }
  }

  found.keys()
}

pub fn CorrectionLog.spellings(self, in_force: [Size]) -> Spellings {
  chains = Chains(@links, in_force)
  Spellings {
    respellings: in_force.map(first => Respelling {
      kind: @links[first].correction.kind,
      from: @links[first].correction.from,
      later: chains
        .starting_at(first, _ => true)
        .map(((at, period)) => { Later { name: @links[at].correction.to, period } }),
    }),
  }
}
