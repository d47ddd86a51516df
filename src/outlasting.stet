// A no outlasts a correction, which has that heading in NOTES.md. If it still stood when one came
// to bear on it, on whichever trip, it gains the new spelling on the trip in question too, even
// though the correction doesn't hold here. A correction is given by its position, `at`.
import ./access { TripId }
import ./backgrounds { Background }
import ./carrying
import ./chaining { Chains, Link }
import ./consent { No, Slip, Yeses }
import ./everything
import ./parts { Parts }
import ./past { Past }
import ./records { Records }
import ./shortcuts { Cache, Followed }
import ./spelling { Earlier, Spellings }

// ## The rule

// The guardian's yeses to a correction's names, and those of them from before it was made.
pub data Answers { all: Frozen<Yeses>, earlier: Frozen<Yeses> }

// A yes to the new name answers the no, just as one to the old name does.
pub fn answers_to(no: No, link: Link, slips: [Slip], reading: Spellings) -> Answers {
  names = reading.leading_to(link.to) + [Earlier { part: link.from, period: none }]
  all = Yeses(slips, slip => slip.says_yes(no.child_id, no.guardian_id, names))
  earlier = Yeses(slips, slip => {
    slip.recorded_at < link.correction.recorded_at
      and slip.says_yes(no.child_id, no.guardian_id, names)
  })

  Answers { all: Frozen.of(all), earlier: Frozen.of(earlier) }
}

// Both of them held for the trip at some time before the correction was taken back.
fn met_on(background: Background, no: No, at: Size, trip_id: TripId, past: Past) -> Bool {
  links = background.corrections.links

  // A withdrawal's lineage has trips that were replaced before it, where nothing could meet it.
  is_current = no.kind == :refusal or no.reached.is_empty() or no.reached.any(id => past.counts(id))
  is_current and past.counts(links[at].trip_id) and not links.any(later => {
    later.takes_back.has(at)
      and past.counts(later.trip_id)
      and (later.trip_id != trip_id or later.correction.recorded_at < no.recorded_at)
  })
}

// They met on some trip before the no was answered, either there or here. The time that a trip was
// made isn't stored, so a slip for an older trip is taken to be from before it.
fn came_to_bear(records: Records, edit cache: Cache, no: No, at: Size) -> Bool {
  background = records.background
  own_trip = background.corrections.links[at].trip_id
  answers = cache.answers_to(no, at)
  onto = carrying.carried_onto(records, no, _ => answers.all)
  for trip_id in background.graph.with_heirs([own_trip]) {
    past = cache.past_of(trip_id)
    if not met_on(background, no, at, trip_id, past) { continue }
    by_then = if trip_id == own_trip {
      answers.earlier
    } else {
      Frozen.of(answers.all.older_than(trip_id))
    }

    if no.stands_on(past, onto, by_then)
        and no.stands_on(
          background.past,
          carrying.carried_onto(records, no, _ => by_then),
          by_then,
        ) {
      return true
    }
  }

  false
}

// Whether the no gains a correction's new name, if it has the old one. A reversal, or a correction
// that this trip has taken back, only counts for a no from between the two.
fn counts_for(records: Records, edit cache: Cache, no: No, at: Size) -> Bool {
  background = records.background
  links = background.corrections.links
  if not spelling.is_within(no.recorded_at, links[at].period) { return false }
  if background.in_force.has(at) { return true }
  periods = links
    .filter(later => later.takes_back.has(at) and background.counted.has(later.trip_id))
    .map(later => later.period)
  (periods.is_empty() or periods.any(period => spelling.is_within(no.recorded_at, period)))
    and came_to_bear(records, edit cache, no, at)
}

// The new names from these corrections. Any that this trip reads `named` as already is left out, or
// later corrections would be applied to it in the wrong order.
fn new_names(background: Background, no: No, named: Parts, corrections: [Size]) -> Parts {
  if corrections.is_empty() { return Parts {} }
  var names = Parts {}
  for at in corrections {
    correction = background.corrections.links[at].correction
    names.names(correction.kind).push(correction.to)
  }

  names.distinct().without(background.spellings.with_later(named, no.recorded_at))
}

// ## Applying it

// The spellings that each no gains, by its id.
pub fn gained_by_each(records: Records, edit cache: Cache) -> Map<Int, Parts> {
  corrections = records.background.corrections
  linking = corrections.linking()

  // If they're all in force here, every paper is read with them already.
  if linking.size == records.background.in_force.size or records.noes.is_empty() { return Map() }
  chains = Chains(corrections.links, linking)
  var followed = Followed(corrections), gained = Map<Int, Parts>()
  for _, no in reverse records.noes {
    if followed.has_all_of(no) { continue }
    nameable = everything.corrected_names(records, edit cache, no)
    named = no.recorded_names().with_all(nameable)
    firsts = followed.keep_new(no, corrections.starting_in(named))
    onward = chains.starting_at_any(firsts, at => counts_for(records, edit cache, no, at))
    found = new_names(records.background, no, named, onward).with_all(nameable)
    if not found.is_empty() { gained[no.id] = found }
  }

  gained
}
