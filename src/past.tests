import random

type Line = List<TripId>

fn Past.lines_to(self, at: Size) -> List<Line> {
  step = @steps[at]
  if step.sources.is_empty() { return [[step.trip_id]] }
  step.sources.flat_map(source => @lines_to(source)).map(line => line + [step.trip_id])
}

// A plain model, which lists each trip's lines. A trip's id is its position in `lines`.
data Regrouped { lines: List<List<Line>> = [], edges: List<Edge> = [], current: List<TripId> = [] }

fn Regrouped.add(edit self, sources: [TripId], resumes: TripId? = none) -> TripId {
  id = TripId(@lines.size)
  var lines = sources.flat_map(source => @lines[source.value])
  if sources.is_empty() { lines.push([]) }
  if resumes is some(earlier) { lines.retain(line => line.has(earlier)) }
  @lines.push(lines.map(line => line + [id]))
  for source_id in sources { @edges.push(Edge { trip_id: id, source_id, resumes }) }
  @current.retain(other => not sources.has(other))
  @current.push(id)
  id
}

fn Regrouped.graph(self) -> Graph {
  graph_of(List.filled_by(@lines.size, at => TripId(at)), @edges)
}

fn Regrouped.past(self, id: TripId) -> Past { @graph().past_of([id]) }

fn regrouped(seed: Int) -> Regrouped {
  var rng = random.new(seed), school = Regrouped {}
  for _ in 0..3 { _ = school.add([]) }
  for _ in 0..12 {
    rng.shuffle(edit school.current)
    picked = copy school.current.first_items(2)
    if picked.size == 2 and rng.chance(0.5) {
      _ = school.add(picked)
      continue
    }

    earlier = school.lines[picked[0].value].flat_map(line => copy line[..line.size - 1])
    for _ in 0..2 {
      _ = school.add([picked[0]], if rng.chance(0.7) { rng.choice(earlier) } else { none })
    }
  }

  school
}

test "a past has exactly the trip's lines, however it was regrouped and resumed" (seed: Int) {
  school = regrouped(seed)
  for id in school.current {
    (found, lines) = (school.past(id), school.lines[id.value])
    expect found.ends == [found.steps.size - 1]
    expect Set.of(found.lines_to(found.ends[0])) == Set.of(lines)
    expect Set.of(found.steps.map(step => step.trip_id)) == Set.of(lines.flat_map(line => line))
  }
}

test "the trips that count for any trip, even a replaced one, are those on its lines" (seed: Int) {
  school = regrouped(seed)
  graph = school.graph()
  for id, lines in school.lines {
    expect graph.counted([TripId(id)]) == Set.of(lines.flat_map(line => line))
  }
}

test "a past stays small when many trips are combined and divided back many times" {
  var school = Regrouped {}
  originals = List.filled_by(20, _ => school.add([]))
  for _ in 0..10 {
    together = school.add(copy school.current)
    for original in originals { _ = school.add([together], original) }
  }

  expect school.past(school.current[0]).steps.size == 21
}

// The claims about undoing take this for granted.
test "undoing a combination or a division gives a past that goes on from the old one" (seed: Int) {
  var school = regrouped(seed)
  old_trips = copy school.current
  together = school.add(old_trips)
  for old_trip in old_trips {
    again = school.add([together], old_trip)
    claim school.past(again).goes_on_from(school.past(old_trip))

    halves = List.filled_by(2, _ => school.add([again]))
    rejoined = school.add(halves)
    claim school.past(rejoined).goes_on_from(school.past(old_trip))
  }
}

test "a trip's lineage has its heirs and all that they came from, even what was dropped" (
  seed: Int,
) {
  school = regrouped(seed)
  graph = school.graph()

  // For each trip, itself and all that it came from.
  var origins = List<Set<TripId>>()
  for id, _ in school.lines {
    sources = school.edges.filter(edge => edge.trip_id.value == id)
    origins.push(
      Set.of(sources.flat_map(edge => origins[edge.source_id.value].keys()) + [TripId(id)])
    )
  }

  for id in graph.trips() {
    lineage = Set.of(origins.filter(found => found.has(id)).flat_map(found => found.keys()))
    expect graph.lineage(id).size == lineage.size and Set.of(graph.lineage(id)) == lineage
    expect Set.of(graph.sharing_a_past(id))
      == Set.of(school.current.filter(other => origins[other.value].has_any(lineage)))
  }
}
