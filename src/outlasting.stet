// A no outlasts a correction. If it still stood when one came to bear on it, on whichever trip, it
// holds for the new spelling on this trip too, even though the correction doesn't.
part of records

// A guardian's yeses to a correction's old name or its new one, and those from before it was made.
data Answers { all: Yeses, earlier: Yeses }

// `chains` has every trip's corrections. `turns` are the starts and
// ends of the reversals' periods. The other fields keep what has been worked out so far.
data Search {
  records: read Records,
  chains: Chains,
  turns: List<Moment>,
  pasts: Map<TripId, Frozen<Past>> = Map(),
  readings: Map<List<Size>, Frozen<Spellings>> = Map(),
  answers: Map<(ChildId, AccountId, Size), Frozen<Answers>> = Map(),
}

// ## Whether a correction came to bear on a no

fn Search.past_of(edit self, trip_id: TripId) -> Frozen<Past> {
  copy @pasts.get_or_insert_by(trip_id, () => Frozen.of(@records.background.graph.past_of([
    trip_id,
  ])))
}

fn Search.answers_to(edit self, no: No, at: Size) -> Frozen<Answers> {
  if @answers.get((no.child_id, no.guardian_id, at)) is some(found) { return found }
  link = @records.background.corrections.links[at]
  in_force = @records.background.in_force_along_with(link.trip_id)
  reading = copy @readings.get_or_insert_by(in_force, () => {
    Frozen.of(@records.background.corrections.spellings(in_force))
  })

  spellings = reading.leading_to(link.to) + [Earlier { part: link.from, period: none }]
  found = Frozen.of(Answers {
    all: Yeses(@records.slips, slip => slip.says_yes(no.child_id, no.guardian_id, spellings)),
    earlier: Yeses(@records.slips, slip => {
      slip.recorded_at < link.correction.recorded_at
        and slip.says_yes(no.child_id, no.guardian_id, spellings)
    }),
  })

  @answers[(no.child_id, no.guardian_id, at)] = found
  found
}

fn Search.carried_onto(self, no: No, yeses: Yeses) -> List<TripId> {
  if no.kind != :refusal { return [] }
  frozen = Frozen.of(yeses)
  @records.carried_onto(no, _ => frozen)
}

// Both of them held for the trip at some time before the correction was taken back.
fn Search.met_on(self, no: No, at: Size, trip_id: TripId, past: Past) -> Bool {
  links = @records.background.corrections.links

  // A withdrawal's lineage has trips that were replaced before it, where nothing could meet it.
  is_current = no.kind == :refusal or no.reached.is_empty() or no.reached.any(id => past.counts(id))
  is_current and past.counts(links[at].trip_id) and not links.any(later => {
    later.takes_back.has(at)
      and past.counts(later.trip_id)
      and (later.trip_id != trip_id or later.correction.recorded_at < no.recorded_at)
  })
}

// It did if they met on some trip before the no was answered, either there or here. The time that a
// trip was made isn't stored, so a slip for an older trip is taken to be from before it.
fn Search.came_to_bear(edit self, no: No, at: Size) -> Bool {
  own_trip = @records.background.corrections.links[at].trip_id
  answers = @answers_to(no, at)
  onto = @carried_onto(no, answers.all)
  for trip_id in @records.background.graph.with_heirs(own_trip) {
    past = @past_of(trip_id)
    if not @met_on(no, at, trip_id, past) { continue }
    yeses = if trip_id == own_trip { answers.earlier } else { answers.all.older_than(trip_id) }
    if no.stands_on(past, onto, yeses)
        and no.stands_on(@records.background.past, @carried_onto(no, yeses), yeses) {
      return true
    }
  }

  false
}

// One that this trip has taken back only counts for a no from between the two.
fn Search.counts_for(edit self, no: No, at: Size) -> Bool {
  links = @records.background.corrections.links
  if not spelling.is_within(no.recorded_at, links[at].period) { return false }
  if @records.background.in_force.has(at) { return true }
  periods = links
    .filter(later => later.takes_back.has(at) and @records.background.counted.has(later.trip_id))
    .map(later => later.period)
  (periods.is_empty() or periods.any(period => spelling.is_within(no.recorded_at, period)))
    and @came_to_bear(no, at)
}

// ## The spellings that a no gains

// Noes with one address are only read alike if no period began or ended between them.
type Standpoint = (Address, Int)

fn Search.standpoint(self, no: No) -> Standpoint {
  (address_of(no), @turns.count(turn => turn <= no.recorded_at))
}

// `followed` has the corrections that later noes from the same standpoint have started from. Names
// that this trip reads it as already are left out, or later corrections would be applied to them in
// the wrong order.
fn Search.gained(edit self, no: No, named: Parts, edit followed: Set<Size>) -> Parts {
  var gained = Parts {}, verdicts = Map<Size, Bool>()
  chains = @chains
  for first in chains.starting_in(named) {
    if not followed.add(first) { continue }
    onward =
      chains.starting_at(first, at => { verdicts.get_or_insert_by(at, () => @counts_for(no, at)) })

    for (at, _) in onward {
      correction = chains.links[at].correction
      gained.names(correction.kind).push(correction.to)
    }
  }

  if gained.is_empty() { return gained }
  gained.distinct().without(@records.background.spellings.with_later(named, no.recorded_at))
}

// The spellings that each no gains, by its id.
pub fn Records.gained_by_each(self) -> Map<Int, Parts> {
  (noes, links, all) = (@noes, @background.corrections.links, @background.corrections.linking())
  if all.size == @background.in_force.size or noes.is_empty() { return Map() }
  var search = Search {
    records: self,
    chains: Chains(links, all),
    turns: links.filter_map(link => link.period).flat_map(period => [period.start, period.end]),
  }

  var on_slips = List<List<Size>>()
  if noes.any(no => no.kind == :withdrawal_of_everything) {
    on_slips = @slips.map(slip => search.chains.starting_in(slip.accepted.value))
  }

  var followed = Map<Standpoint, Set<Size>>(), gained = Map<Int, Parts>()
  for _, no in reverse noes {
    standpoint = search.standpoint(no)
    var nameable = Parts {}
    if no.kind == :withdrawal_of_everything {
      if followed.has(standpoint) { continue }
      nameable = everything.corrected_names(self, no, on_slips)
    }

    edit done = followed.get_or_insert(standpoint, Set())
    named = no.recorded_names().with_all(nameable)
    found = search.gained(no, named, edit done).with_all(nameable)
    if not found.is_empty() { gained[no.id] = found }
  }

  gained
}
