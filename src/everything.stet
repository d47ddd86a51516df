// Withdrawing everything, which has that heading in NOTES.md. It voids the guardian's earlier slips
// for its lineage, and for their other earlier slips it's as good as naming each part of those.
import server/db { Tx }
import server/row
import ./access { Signer, TripId }
import ./backgrounds { Background }
import ./consent { History, No, Slip }
import ./parts { Part, Parts }
import ./records { Records }
import ./shortcuts { Cache }
import ./spelling { Spellings }

// ## The slips that it voids

pub spec fn has_voided(no: No, slip: Slip) -> Bool {
  no.kind == :withdrawal_of_everything
    and no.child_id == slip.child_id
    and no.guardian_id == slip.guardian_id
    and no.id > slip.id
    and no.lineage.has(slip.trip_id)
}

// It has voided one of the history's slips that accepted `part`, and so takes that from the rest.
pub spec fn has_voided_a_yes(no: No, part: Part, history: History) -> Bool {
  any slip in history.slips { has_voided(no, slip) and history.accepts(slip, part) }
}

fn voids(no: No, slip: Slip) -> Bool {
  claim result == has_voided(no, slip)

  no.follows(slip) and no.kind == :withdrawal_of_everything and no.lineage.has(slip.trip_id)
}

// The latest of these that voids the slip.
pub fn last_to_void(slip: Slip, noes: [No]) -> read No? {
  claim if result is some(last) { noes.has(last) and has_voided(last, slip) }
  claim every no in noes {
    if has_voided(no, slip) { result is some(last) and last.id >= no.id }
  }

  last = try noes.max_by(no => (voids(no, slip), no.id))
  if voids(last, slip) { last } else { none }
}

// ## What it could have named
// That's each part of the slips that counted where it was made. It has no `parts` of its own, so
// these give it the names that a history's slips don't already show.

// `counted` has the trips whose slips counted where it was made.
pub fn could_name(no: No, counted: Set<TripId>, slip: Slip) -> Bool {
  counted.has(slip.trip_id) and voids(no, slip)
}

// The other spellings that it's stored with. They're those that it would have if it named each part
// of these slips, in every spelling that it could.
pub fn other_spellings(
  spellings: Spellings,
  slips: [Slip],
  is_nameable: fn(Slip) -> Bool,
) -> Parts {
  (names, periods) = (spellings.names(), spellings.periods())
  var accepted = Parts {}, nameable = Parts {}
  for alike in slips.chunks_by(
    slip => periods.map(period => spelling.is_within(slip.recorded_at, period))
  ) {
    found = names.filter(part => {
      alike.any(slip => is_nameable(slip) and slip.accepted.value.includes(part))
    })

    accepted = accepted.with_all(found)
    nameable = nameable.with_all(found).with_all(spellings.others(found, alike[0].recorded_at))
  }

  nameable.with_all(spellings.others(nameable, none)).without(accepted).distinct()
}

// Those of the names that any trip has corrected, and so that may gain a spelling. Another kind of
// no has none.
pub fn corrected_names(records: Records, edit cache: Cache, no: No) -> Parts {
  if no.kind != :withdrawal_of_everything { return Parts {} }
  counted = records.background.graph.counted(no.made_on)
  var found = Set<Size>(), names = Parts {}
  for slip in records.slips {
    if could_name(no, counted, slip) { found.extend(cache.corrections_on(slip)) }
  }

  for at in found {
    correction = records.background.corrections.links[at].correction
    names.names(correction.kind).push(correction.from)
  }

  names
}

// By each one's id, the parts of the slips that it voids but that don't count for the trip in
// question. A slip that it couldn't have named is among them too, if the two had been joined by
// then on the way to this trip.
pub fn voided_elsewhere(records: Records) -> Map<Int, List<Parts>> {
  latest = shortcuts.latest_at_each_address(records.noes, :withdrawal_of_everything)
  if latest.is_empty() { return Map() }
  (graph, slips) = (records.background.graph, records.slips)
  counted_for = Map.of(latest, no => (no.id, graph.counted(no.made_on)))
  var found = Map<Int, List<Parts>>()
  for trip_id, positions in List.filled_by(slips.size, at => at).group_by(at => slips[at].trip_id) {
    if records.background.counted.has(trip_id) { continue }
    joined = graph.with_heirs([trip_id]).intersection(records.background.counted)
    naming = latest.filter(no => {
      counted_for[no.id].has(trip_id) or (no.reached + no.lineage).any(id => joined.has(id))
    })

    for at in positions {
      last = last_to_void(slips[at], naming) else continue
      found.get_or_insert(last.id, []).push(slips[at].accepted.value)
    }
  }

  found
}

// ## Repeats

// No quota stops it, so one that could take nothing more isn't stored.
pub fn is_repeat(edit tx: Tx, signer: Signer, history: History, background: Background) -> Bool {
  // The guardian's slips for this trip are void already, and so would stay void if their link to
  // the child changed.
  claim if succeeds and result {
    every slip in history.slips {
      if slip.guardian_id == signer.guardian_id {
        any earlier in history.withdrawals { has_voided(earlier, slip) }
      }
    }
  }

  // Nor could it take anything from their slips for another trip.
  claim if succeeds and result {
    has_voided_every_slip returned true or is_as_last_time returned true
  }

  is_void_here = history.slips.all(slip => {
    slip.guardian_id != signer.guardian_id or history.withdrawals.any(no => voids(no, slip))
  })

  is_void_here
    and (has_voided_every_slip(edit tx, signer) or is_as_last_time(edit tx, signer, background))
}

// All of the guardian's slips for the child are void, on whatever trip.
fn has_voided_every_slip(edit tx: Tx, signer: Signer) -> Bool {
  row.required(tx.one<Bool>("""
    with signed as (
      select trip_id, max(id) as id from {signer.all_slips()}
      where child_id = {signer.child_id} group by trip_id
    ), voiding as materialized (
      select id, trip_ids from {signer.all_withdrawals()}
      where child_id = {signer.child_id} and parts is null
    )
    select not exists (
      select 1 from signed where not exists (
        select 1 from voiding where voiding.id > signed.id and signed.trip_id = any(trip_ids))
    )
    """))
}

// They have withdrawn everything from the same trips before, with no slip or correction since.
fn is_as_last_time(edit tx: Tx, signer: Signer, background: Background) -> Bool {
  (graph, trip_id) = (background.graph, background.trip_id)
  (lineage, reached) = (graph.lineage(trip_id), graph.sharing_a_past(trip_id))
  row.required(tx.one<Bool>("""
    select exists (
      select 1 from {signer.all_withdrawals()}
      where child_id = {signer.child_id} and parts is null
        and id > (select max(id) from {signer.all_slips()} where child_id = {signer.child_id})
        and trip_ids @> {lineage}::bigint[] and trip_ids <@ {lineage}::bigint[]
        and reached @> {reached}::bigint[]
        and not exists (
          select 1 from {access.corrections()}
          where trip_id = any({graph.trips()}) and recorded_at >= withdrawal.recorded_at)
    )
    """))
}
