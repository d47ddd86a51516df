// What's only there for speed, when carrying.stet, outlasting.stet and everything.stet follow each
// no through a trip's relatives. Without it, a guardian who records thousands of papers would hold
// up a departure list.
import ./access { AccountId, ChildId, TripId }
import ./chaining { CorrectionLog }
import ./consent { Carry, No, NoKind, Slip, Topic, Yeses }
import ./outlasting { Answers }
import ./parts { Part }
import ./past { Past }
import ./records { Records }
import ./spelling { Spellings }

// ## Working nothing out twice

// Each method gives an answer that depends on `records` alone, and keeps it for the next time.
pub type Cache {
  records: read Records,
  pasts: Map<TripId, Frozen<Past>> = Map(),
  readings: List<Spellings> = [],
  reading_by_trip: Map<TripId, Size> = Map(),
  reading_by_corrections: Map<List<Size>, Size> = Map(),
  yeses: Map<(Topic, Size), Frozen<Yeses>> = Map(),
  answers: Map<(ChildId, AccountId, Size), Frozen<Answers>> = Map(),
  corrections_by_slip: Map<Int, Frozen<List<Size>>> = Map(),
}

pub fn Cache.new(records: Records) -> Cache { Cache { records } }

pub fn Cache.past_of(edit self, trip_id: TripId) -> Frozen<Past> {
  graph = @records.background.graph
  copy @pasts.get_or_insert_by(trip_id, () => Frozen.of(graph.past_of([trip_id])))
}

// How slips on another trip are read, as a position in `readings`. Most trips share one.
fn Cache.reading_on(edit self, trip_id: TripId) -> Size {
  if @reading_by_trip.get(trip_id) is some(at) { return at }
  in_force = @records.background.in_force_along_with(trip_id)
  at = copy @reading_by_corrections.get_or_insert(in_force, @readings.size)
  if at == @readings.size {
    @readings.push(@records.background.corrections.spellings(in_force))
  }

  @reading_by_trip[trip_id] = at
  at
}

// The yeses to a topic, as they're read on another trip.
pub fn Cache.yeses_on(edit self, trip_id: TripId, topic: Topic) -> Frozen<Yeses> {
  reading = @reading_on(trip_id)
  copy @yeses.get_or_insert_by((topic, reading), () => {
    spellings = @readings[reading].leading_to(topic.2)
    Frozen.of(Yeses(@records.slips, slip => slip.says_yes(topic.0, topic.1, spellings)))
  })
}

// `outlasting.answers_to`, for the correction at `at`.
pub fn Cache.answers_to(edit self, no: No, at: Size) -> Frozen<Answers> {
  link = @records.background.corrections.links[at]
  reading = @reading_on(link.trip_id)
  copy @answers.get_or_insert_by((no.child_id, no.guardian_id, at), () => {
    Frozen.of(outlasting.answers_to(no, link, @records.slips, @readings[reading]))
  })
}

// The positions of the corrections of any of the slip's names.
pub fn Cache.corrections_on(edit self, slip: Slip) -> Frozen<List<Size>> {
  copy @corrections_by_slip.get_or_insert_by(slip.id, () => {
    Frozen.of(@records.background.corrections.starting_in(slip.accepted.value))
  })
}

// ## Following only the latest no

// The kind of no, whose it is, and the trips that it was made on and reached. Of several with one
// address, the latest does all that the others do, for any part that it names. So `Settled` and
// `Followed` have to be given the latest first.
type Address = (NoKind, ChildId, AccountId, List<TripId>, List<TripId>)

fn address_of(no: No) -> Address {
  (no.kind, no.child_id, no.guardian_id, no.made_on, no.reached)
}

// `noes` are oldest first.
pub fn latest_at_each_address(noes: [No], kind: NoKind) -> List<No> {
  var seen = Set<Address>(), latest = List<No>()
  for _, no in reverse noes {
    if no.kind == kind and seen.add(address_of(no)) { latest.push(no) }
  }

  latest
}

// For each address, whether the later refusals were carried for a part.
pub type Settled { was_carried: Map<Address, Map<Part, Bool>> = Map() }

pub fn Settled.new() -> Settled { Settled {} }

// `carry_of` each part, apart from those that a later refusal has settled. If that one wasn't
// carried then nor is this, and if it was then this adds nothing. But a refusal is listed wherever
// it's carried, so its first carry is always kept.
pub fn Settled.carries(
  edit self,
  refusal: No,
  named: [Part],
  carry_of: fn(Part) -> Carry?,
) -> List<Carry> {
  edit known = @was_carried.get_or_insert(address_of(refusal), Map())
  var carries = List<Carry>()
  for part in named {
    if known.get(part) is some(was_carried) and not (was_carried and carries.is_empty()) {
      continue
    }

    carry = carry_of(part)
    known[part] = carry is not none
    if carry is some(found) { carries.push(found) }
  }

  carries
}

// Noes with one address are only read alike if no reversal's period began or ended between them.
type Standpoint = (Address, Int)

// For each standpoint, the corrections that later noes have been followed through. `turns` are the
// starts and ends of the periods.
pub type Followed { turns: List<Moment>, firsts: Map<Standpoint, Set<Size>> = Map() }

pub fn Followed.new(corrections: CorrectionLog) -> Followed {
  periods = corrections.links.filter_map(link => link.period)
  Followed { turns: periods.flat_map(period => [period.start, period.end]) }
}

fn Followed.standpoint(self, no: No) -> Standpoint {
  (address_of(no), @turns.count(turn => turn <= no.recorded_at))
}

// A later withdrawal of everything could name all that an earlier one could.
pub fn Followed.has_all_of(self, no: No) -> Bool {
  no.kind == :withdrawal_of_everything and @firsts.has(@standpoint(no))
}

// Those of the corrections that no later no from this standpoint has been followed through.
pub fn Followed.keep_new(edit self, no: No, corrections: [Size]) -> List<Size> {
  edit done = @firsts.get_or_insert(@standpoint(no), Set())
  corrections.filter(at => done.add(at))
}
