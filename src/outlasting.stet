// A no outlasts a correction. If it still stood when one came to bear on it, on whichever trip, it
// holds for the new spelling on this trip too, even though the correction doesn't.
part of records

// A guardian's yeses to a correction's old name or its new one, and those from before it was made.
data Answers { all: Yeses, earlier: Yeses }

// `chains` has every trip's corrections, and `in_force` has this trip's. `turns` are the starts and
// ends of the reversals' periods. The other fields keep what has been worked out so far.
data Search {
  records: read Records,
  divisions: read Divisions,
  chains: Chains,
  in_force: Set<Size>,
  turns: List<Moment>,
  pasts: Map<TripId, Frozen<Past>> = Map(),
  readings: Map<List<Size>, Frozen<Spellings>> = Map(),
  answers: Map<(ChildId, AccountId, Size), Frozen<Answers>> = Map(),
}

// A withdrawal or a refusal, with all the names that it was recorded with.
data Said { no: No, is_refusal: Bool, recorded_at: Moment, named: Parts }

// ## Whether a correction came to bear on a no

fn Search.past_of(edit self, trip_id: TripId) -> Frozen<Past> {
  copy @pasts.get_or_insert_by(trip_id, () => Frozen.of(@records.graph.past_of([trip_id])))
}

fn Search.answers_to(edit self, no: No, at: Size) -> Frozen<Answers> {
  if @answers.get((no.child_id, no.guardian_id, at)) is some(found) { return found }
  link = @records.corrections.links[at]
  in_force = @records.in_force_along_with(link.trip_id)
  reading = copy @readings.get_or_insert_by(in_force, () => {
    Frozen.of(@records.corrections.spellings(in_force))
  })

  spellings = reading.leading_to(link.to) + [Earlier { part: link.from, period: none }]
  found = Frozen.of(Answers {
    all: Yeses(@records.slips, slip => slip.says_yes(no.child_id, no.guardian_id, spellings)),
    earlier: Yeses(@records.slips, slip => {
      slip.recorded_at < link.correction.recorded_at
        and slip.says_yes(no.child_id, no.guardian_id, spellings)
    }),
  })

  @answers[(no.child_id, no.guardian_id, at)] = found
  found
}

fn Search.carried_onto(self, said: Said, yeses: Yeses) -> List<TripId> {
  if not said.is_refusal { return [] }
  @divisions.carried_onto(said.no, List.filled(@divisions.readings.size, yeses))
}

// Both of them held for the trip at some time before the correction was taken back.
fn Search.met_on(self, said: Said, at: Size, trip_id: TripId, past: Past) -> Bool {
  links = @records.corrections.links

  // A withdrawal's lineage has trips that were replaced before it, where nothing could meet it.
  is_current =
    said.is_refusal or said.no.reached.is_empty() or said.no.reached.any(id => past.counts(id))
  is_current and past.counts(links[at].trip_id) and not links.any(later => {
    later.takes_back.has(at)
      and past.counts(later.trip_id)
      and (later.trip_id != trip_id or later.correction.recorded_at < said.recorded_at)
  })
}

// It did if they met on some trip before the no was answered, either there or here. The time that a
// trip was made isn't stored, so a slip for an older trip is taken to be from before it.
fn Search.came_to_bear(edit self, said: Said, at: Size) -> Bool {
  own_trip = @records.corrections.links[at].trip_id
  answers = @answers_to(said.no, at)
  onto = @carried_onto(said, answers.all)
  for trip_id in @records.graph.with_heirs(own_trip) {
    past = @past_of(trip_id)
    if not @met_on(said, at, trip_id, past) { continue }
    yeses = if trip_id == own_trip { answers.earlier } else { answers.all.older_than(trip_id) }
    if said.no.stands_on(past, onto, yeses)
        and said.no.stands_on(@records.past, @carried_onto(said, yeses), yeses) {
      return true
    }
  }

  false
}

// One that this trip has taken back only counts for a no from between the two.
fn Search.counts_for(edit self, said: Said, at: Size) -> Bool {
  links = @records.corrections.links
  if not spelling.is_within(said.recorded_at, links[at].period) { return false }
  if @in_force.has(at) { return true }
  periods = links
    .filter(later => later.takes_back.has(at) and @records.counted.has(later.trip_id))
    .map(later => later.period)
  (periods.is_empty() or periods.any(period => spelling.is_within(said.recorded_at, period)))
    and @came_to_bear(said, at)
}

// ## The spellings that a no gains

// Noes with one address are only read alike if no period began or ended between them.
type Standpoint = (Address, Int)

fn Search.standpoint(self, no: No, recorded_at: Moment) -> Standpoint {
  (address_of(no), @turns.count(turn => turn <= recorded_at))
}

// `followed` has the corrections that later noes from the same standpoint have started from. Names
// that this trip reads it as already are left out, or later corrections would be applied to them in
// the wrong order.
fn Search.gained(edit self, said: Said, edit followed: Set<Size>) -> Parts {
  var gained = Parts {}, verdicts = Map<Size, Bool>()
  chains = @chains
  for first in chains.starting_in(said.named) {
    if not followed.add(first) { continue }
    onward = chains.starting_at(first, at => {
      verdicts.get_or_insert_by(at, () => @counts_for(said, at))
    })

    for (at, _) in onward {
      correction = chains.links[at].correction
      gained.names(correction.kind).push(correction.to)
    }
  }

  if gained.is_empty() { return gained }
  gained.distinct().without(@records.spellings.with_later(said.named, said.recorded_at))
}

// The corrected names among those that a withdrawal of everything could have named. `on_slips` has
// the corrections of each slip's names.
fn Search.nameable_by(self, everything: Withdrawal, on_slips: [List<Size>]) -> Parts {
  counted = @records.graph.counted(everything.made_on)
  var found = Set<Size>(), nameable = Parts {}
  for at, slip in @records.slips {
    if counted.has(slip.trip_id) and everything.takes_all_of(slip) { found.extend(on_slips[at]) }
  }

  for at in found {
    correction = @chains.links[at].correction
    nameable.names(correction.kind).push(correction.from)
  }

  nameable
}

// This and the next add to the other spellings of the latest noes.
fn Search.respell_refusals(edit self, edit refusals: List<Refusal>) {
  var followed = Map<Standpoint, Set<Size>>()
  for at in reverse 0..refusals.size {
    edit refusal = refusals[at]
    (no, recorded_at) = (refusal.as_no(), refusal.recorded_at)
    named = spelling.with_others(refusal.parts.value, refusal.other_spellings)
    edit done = followed.get_or_insert(@standpoint(no, recorded_at), Set())
    gained = @gained(Said { no, is_refusal: true, recorded_at, named }, edit done)
    spelling.add_others(edit refusal.other_spellings, gained)
  }
}

// One of everything doesn't stand against later slips, so it's followed apart from the others.
fn Search.respell_withdrawals(edit self, edit withdrawals: List<Withdrawal>) {
  var followed = Map<(Standpoint, Bool), Set<Size>>(), on_slips = List<List<Size>>()
  if withdrawals.any(withdrawal => withdrawal.parts is none) {
    on_slips = @records.slips.map(slip => @chains.starting_in(slip.accepted.value))
  }

  for at in reverse 0..withdrawals.size {
    edit withdrawal = withdrawals[at]
    (no, recorded_at) = (withdrawal.as_no(), withdrawal.recorded_at)
    key = (@standpoint(no, recorded_at), withdrawal.parts is none)
    if withdrawal.parts is none {
      if followed.has(key) { continue }
      nameable = @nameable_by(withdrawal, on_slips)
      spelling.add_others(edit withdrawal.other_spellings, nameable)
    }

    named = spelling.with_others(withdrawal.parts?.value else Parts {}, withdrawal.other_spellings)
    edit done = followed.get_or_insert(key, Set())
    gained = @gained(Said { no, is_refusal: false, recorded_at, named }, edit done)
    spelling.add_others(edit withdrawal.other_spellings, gained)
  }
}

fn Records.outlast_corrections(
  self,
  edit withdrawals: List<Withdrawal>,
  edit refusals: List<Refusal>,
  divisions: Divisions,
) {
  (links, all) = (@corrections.links, @corrections.linking())
  if all.size == @in_force.size or (withdrawals.is_empty() and refusals.is_empty()) { return }
  var search = Search {
    records: self,
    divisions,
    chains: Chains(links, all),
    in_force: Set.of(@in_force),
    turns: links.filter_map(link => link.period).flat_map(period => [period.start, period.end]),
  }

  search.respell_refusals(edit refusals)
  search.respell_withdrawals(edit withdrawals)
}
