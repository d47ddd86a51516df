// How trips are related. Any question about that is put to a Graph, which `load` reads.
//
// A trip's past is made of lines, each of which runs from a trip that was created afresh, through
// combinations and divisions, to this one. A combination has all the lines of its sources. So does
// each half of a division, unless it resumes a trip, and then it has just the lines that pass
// through that one. A slip counts if its trip is on any line.
import sql
import server/db { Tx }
import ./access { TripId }

// The lines are too many to list, so they share steps. `sources` are the positions of the earlier
// steps that lead here. A trip has several steps if it was resumed along different lines.
pub data Step { trip_id: TripId, sources: List<Size> }

// `ends` is the position of the trip itself, or those of all that it has become.
pub data Past { steps: List<Step>, ends: List<Size> }
  where every at, step in steps { step.sources.all(source => source < at) },
    every end in ends { end < steps.size }

pub fn Past.counts(self, trip_id: TripId) -> Bool { @steps.any(step => step.trip_id == trip_id) }

// Each step of `line` was made from the one before, and the last is the trip in question.
pub spec fn Past.has_line(self, line: [Size]) -> Bool {
  line.last() is some(end)
    and @ends.has(end)
    and (every at in line { at < @steps.size })
    and every i in 1..line.size {
      line[i - 1] < line[i] and @steps[line[i]].sources.has(line[i - 1])
    }
}

// The trip is the earlier one, or was made from that one alone. That's so after an edit, after a
// division's halves are combined again, and for a trip that resumes the earlier one.
pub spec fn Past.goes_on_from(self, earlier: Past) -> Bool {
  known = earlier.steps.size
  known > 0
    and earlier.ends.size == 1
    and earlier.ends[0] == known - 1
    and @ends.size == 1
    and @ends[0] == @steps.size - 1
    and known <= @steps.size
    and (every at in 0..known { @steps[at] == earlier.steps[at] })
    and every at in known..@steps.size {
      @steps[at].sources.size > 0
        and every source in @steps[at].sources { known - 1 <= source < at }
    }
}

// The steps of many trips' pasts, each kept once.
data Steps { all: List<Step> = [], positions: Map<Step, Size> = Map() }

fn Steps.add(edit self, step: Step) -> Size {
  if @positions.get(step) is some(at) { return at }
  @positions[step] = @all.size
  @all.push(step)
  @all.size - 1
}

// The step that has just those lines of the one at `at` which pass through `resumed`, if any do.
fn Steps.through(edit self, at: Size, resumed: TripId, edit known: Map<Size, Size?>) -> Size? {
  step = @all[at]
  if step.trip_id == resumed { return at }
  if known.get(at) is some(found) { return found }

  // allow(may-not-terminate): each level goes back one regrouping, to an older trip.
  sources = step.sources.filter_map(source => @through(source, resumed, edit known))
  found = if sources.is_empty() { none } else { some(@add(Step { ..step, sources })) }
  known[at] = found
  found
}

// Adds the step at `at` to `into`, after all that lead to it. So a past begins with that of its
// first source, or of the trip that it resumes.
fn Steps.copy_into(self, edit into: Steps, at: Size, edit known: Map<Size, Size>) -> Size {
  if known.get(at) is some(found) { return found }

  // allow(may-not-terminate): each level goes back one regrouping, to an older trip.
  sources = @all[at].sources.map(source => @copy_into(edit into, source, edit known))
  found = into.add(Step { ..@all[at], sources })
  known[at] = found
  found
}

// One trip was made from another.
pub data Edge { trip_id: TripId, source_id: TripId, resumes: TripId? = none }
Edge is sql.Row

// A trip's relatives, which are all that any combinations and divisions link it to. `edges` are
// oldest first.
pub type Graph { edges: List<Edge>, steps: Steps, positions: Map<TripId, Size> }

pub fn graph_of(ids: [TripId], edges: [Edge]) -> Graph {
  var steps = Steps {}, positions = Map<TripId, Size>()
  by_trip = edges.group_by(edge => edge.trip_id)
  for trip_id in ids.sorted_by(id => id.value) {
    sources = (by_trip.get(trip_id) else []).map(edge => {
      source = positions.get(edge.source_id) else panic("a trip's sources are older")
      resumed = edge.resumes else return source
      var known = Map<Size, Size?>()
      steps.through(source, resumed, edit known) else panic("a division checks what it resumes")
    })

    positions[trip_id] = steps.add(Step { trip_id, sources })
  }

  Graph { edges, steps, positions }
}

pub fn Graph.trips(self) -> List<TripId> { @positions.keys() }

pub data Resumption { trip_id: TripId, divided: TripId, resumed: TripId }

// `past` is the divided trip's, and `pieces` are those of the new trips that resume another.
pub data Division { divided: TripId, past: Past, pieces: List<Resumption> }

// Those in which any trip was resumed, with an older trip's first.
pub fn Graph.divisions(self) -> List<Division> {
  resumptions = @edges
    .filter_map(edge => Resumption {
      trip_id: edge.trip_id,
      divided: edge.source_id,
      resumed: try edge.resumes,
    })
    .sorted_by(piece => piece.divided.value)
  resumptions.chunks_by(piece => piece.divided).map(pieces => {
    divided = pieces[0].divided
    Division { divided, past: @past_of([divided]), pieces: copy pieces }
  })
}

// These trips, and all that were made from them.
pub fn Graph.with_heirs(self, ids: [TripId]) -> Set<TripId> {
  var heirs = Set.of(ids)
  for edge in @edges {
    if heirs.has(edge.source_id) { heirs.add(edge.trip_id) }
  }

  heirs
}

// What these trips have become. One that hasn't been replaced is just itself.
pub fn Graph.current(self, ids: [TripId]) -> List<TripId> {
  replaced = Set.of(@edges.map(edge => edge.source_id))
  @with_heirs(ids).keys().filter(id => not replaced.has(id))
}

// The trip and its heirs, and then all that those were made from, even if its slips were dropped.
// A child's page shows them in this order.
pub fn Graph.lineage(self, trip_id: TripId) -> List<TripId> {
  heirs = @nearest_first([trip_id], edge => edge.source_id, edge => edge.trip_id)
  @nearest_first(heirs, edge => edge.trip_id, edge => edge.source_id)
}

// `ids`, and then all that's reached by following edges in one direction.
fn Graph.nearest_first(
  self,
  ids: [TripId],
  from: fn(Edge) -> TripId,
  to: fn(Edge) -> TripId,
) -> List<TripId> {
  leaving = @edges.group_by(edge => from(edge))
  var found = Set.of(ids), latest = copy ids
  while not latest.is_empty() {
    latest = latest
      .flat_map(id => leaving.get(id) else [])
      .sorted_by(edge => (edge.trip_id.value, edge.source_id.value))
      .map(edge => to(edge))
      .filter(id => found.add(id))
  }

  found.keys()
}

// The current trips that share a past with this one, or with any that it has become.
pub fn Graph.sharing_a_past(self, trip_id: TripId) -> List<TripId> { @current(@lineage(trip_id)) }

pub fn Graph.past_of(self, ids: [TripId]) -> Past {
  var needed = Steps {}, moved = Map<Size, Size>()
  ends = ids.map(id => {
    at = @positions.get(id) else panic("it's in the graph")
    @steps.copy_into(edit needed, at, edit moved)
  })

  Past { steps: needed.all, ends }
}

// The trips whose slips count for any of these.
pub fn Graph.counted(self, ids: [TripId]) -> Set<TripId> {
  var found = Set<TripId>(), seen = Set<Size>()
  var waiting = ids.map(id => @positions.get(id) else panic("it's in the graph"))
  while waiting.pop() is some(at) {
    found.add(@steps.all[at].trip_id)
    for source in @steps.all[at].sources {
      if seen.add(source) { waiting.push(source) }
    }
  }

  found
}

pub fn load(edit tx: Tx, trip_id: TripId) -> Graph {
  ids = tx.all<TripId>("""
    with recursive linked (id) as (
      select {trip_id}::bigint
      union select case when trip_id = linked.id then source_id else trip_id end
        from {access.sources()} join linked on linked.id in (trip_id, source_id)
    )
    select id from linked
    """)

  edges = tx.all<Edge>(
    "select * from {access.sources()} where trip_id = any({ids}) order by trip_id, source_id"
  )

  graph_of(ids, edges)
}
