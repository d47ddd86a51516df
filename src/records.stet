// Finding all that bears on a trip. A no reaches other trips than its own, so what it takes can
// depend on their papers too. That's worked out afresh each time, and nothing of it is stored.
part carrying, outlasting

import sql
import server/db { Tx }
import ./access { AccountId, ChildId, TripId, User }
import ./chaining { Chains, Corrections }
import ./consent { Carry, History, No, Refusal, Slip, Topic, Withdrawal, Yeses }
import ./corrections
import ./parts { Part, Parts }
import ./past { Graph, Past, Resumption }
import ./spelling { Earlier, Spellings }
import ./trips

fn find_slips(edit tx: Tx, user: User, trip_ids: [TripId], children: [ChildId]) -> List<Slip> {
  tx.all<Slip>("""
    select *, exists (
      select 1 from {user.guardianships()}
      where guardianship.child_id = slip.child_id and guardianship.guardian_id = slip.guardian_id
    ) as signer_is_guardian
    from {user.slips()}
    where trip_id = any({trip_ids}) and child_id = any({children}) order by id
    """)
}

fn find_refusals(
  edit tx: Tx,
  user: User,
  trip_ids: [TripId],
  children: [ChildId],
) -> List<Refusal> {
  tx.all<Refusal>("""
    select *, exists (
      select 1 from {user.guardianships()}
      where guardianship.child_id = refusal.child_id
        and guardianship.guardian_id = refusal.guardian_id
    ) as maker_is_guardian
    from {user.refusals()}
    where (trip_id || reached) && {trip_ids}::bigint[] and child_id = any({children}) order by id
    """)
}

// A withdrawal has the whole lineage of the trips that it was made on, so they're those with no
// heir in it.
fn find_withdrawals(
  edit tx: Tx,
  user: User,
  trip_ids: [TripId],
  children: [ChildId],
) -> List<Withdrawal> {
  tx.all<Withdrawal>("""
    select *, array(
      select unnest(withdrawal.trip_ids)
      except select source_id from {access.sources()} where trip_id = any(withdrawal.trip_ids)
      order by 1
    ) as made_on
    from {user.withdrawals()}
    where (trip_ids || reached) && {trip_ids}::bigint[] and child_id = any({children}) order by id
    """)
}

// `past`, `counted`, `in_force` and `spellings` are those of the trip in question. The corrections
// and slips are those of the whole graph.
data Records {
  graph: Graph,
  past: Past,
  counted: Set<TripId>,
  corrections: Corrections,
  in_force: List<Size>,
  spellings: Spellings,
  slips: List<Slip>,
}

// The corrections that would be in force if this trip were combined with the other.
fn Records.in_force_along_with(self, other: TripId) -> List<Size> {
  @corrections.in_force(@corrections.holding(@counted.union(@graph.counted([other]))))
}

// Whose no it is, and the trips that it was made on and reached. Of several with one address, the
// latest does all that the others do, for any part that it names. So only that one need be
// followed, and a guardian who records thousands doesn't hold up a departure list.
type Address = (ChildId, AccountId, List<TripId>, List<TripId>)

fn address_of(no: No) -> Address { (no.child_id, no.guardian_id, no.made_on, no.reached) }

// ## What an older build stored

// It gave a no the spellings of corrections that had been taken back. So if a reversal came before
// one of those, this is how papers should have been read when it was recorded.
fn Records.spellings_overlooked(self, made_on: [TripId], recorded_at: Moment) -> Spellings? {
  if not @corrections.links.any(link => link.is_reversal()) { return none }
  in_force = @corrections.in_force_on_any(@graph, made_on, link => {
    link.correction.recorded_at < recorded_at
  })

  if not in_force.any(at => @corrections.links[at].is_reversal()) { return none }
  @corrections.spellings(in_force)
}

fn Records.heed_reversals(self, edit withdrawals: List<Withdrawal>, edit refusals: List<Refusal>) {
  for edit no in withdrawals {
    if no.heeds_reversals or no.other_spellings is none { continue }
    spellings = @spellings_overlooked(no.made_on, no.recorded_at) else continue
    counted = @graph.counted(no.made_on)
    others = if no.parts is some(named) {
      spellings.others(named.value, none)
    } else {
      consent.others_of_everything(spellings, @slips, slip => {
        no.takes_all_of(slip) and counted.has(slip.trip_id)
      })
    }

    no.other_spellings = spelling.as_stored(others)
  }

  for edit no in refusals {
    if no.heeds_reversals or no.other_spellings is none { continue }
    spellings = @spellings_overlooked([no.trip_id], no.recorded_at) else continue
    no.other_spellings = spelling.as_stored(spellings.others(no.parts.value, none))
  }
}

// ## Withdrawals of everything

fn latest_of_everything(withdrawals: [Withdrawal]) -> List<Withdrawal> {
  var seen = Set<Address>(), latest = List<Withdrawal>()
  for _, no in reverse withdrawals {
    if no.parts is none and seen.add(address_of(no.as_no())) { latest.push(no) }
  }

  latest
}

// Withdrawing everything is as good as naming each part of the slips that counted where it was
// made. So it is for the other slips that it voids, if they had been joined with this trip by then.
// The history doesn't have either kind, so this names their parts, and their other spellings.
fn Records.named_by_everything(self, withdrawals: [Withdrawal]) -> List<Withdrawal> {
  latest = latest_of_everything(withdrawals)
  if latest.is_empty() { return [] }
  nameable = latest.map(no => @graph.counted(no.made_on))
  var named = List<Withdrawal>(), naming = Map<TripId, List<Withdrawal>>()
  for slip in @slips {
    if @counted.has(slip.trip_id) { continue }
    edit noes = naming.get_or_insert_by(slip.trip_id, () => {
      joined = @graph.with_heirs(slip.trip_id).intersection(@counted)
      List.filled_by(latest.size, at => at).filter_map(at => {
        no = latest[at]
        is_named =
          nameable[at].has(slip.trip_id) or (no.reached + no.trip_ids).any(id => joined.has(id))
        if is_named { some(no) } else { none }
      })
    })

    if consent.last_to_void(slip, noes) is some(last) {
      named.push(Withdrawal { ..last, parts: slip.accepted, other_spellings: none })
    }
  }

  named + withdrawals.filter_map(no => {
    if no.parts is not none or no.other_spellings is none { return none }
    Withdrawal { ..no, parts: no.other_spellings, other_spellings: none }
  })
}

// ## The whole history

fn find_records(edit tx: Tx, user: User, trip_id: TripId, children: [ChildId]) -> Records {
  graph = past.load_graph(edit tx, trip_id)
  ends = graph.current(trip_id)
  made = corrections.find(edit tx, graph)
  in_force = made.in_force_on_any(graph, ends, _ => true)
  slips = find_slips(edit tx, user, graph.trips(), children)
  (its_past, counted, spellings) =
    (graph.past_of(ends), graph.counted(ends), made.spellings(in_force))
  Records { graph, past: its_past, counted, corrections: made, in_force, spellings, slips }
}

pub fn load_history(edit tx: Tx, user: User, trip_id: TripId, children: [ChildId]) -> History {
  records = find_records(edit tx, user, trip_id, children)
  var withdrawals = find_withdrawals(edit tx, user, records.counted.keys(), children)
  var refusals = find_refusals(edit tx, user, records.graph.trips(), children)
  divisions = records.find_divisions(edit tx, user, refusals.map(no => no.child_id))

  // Each of these goes by the spellings that those before it have found.
  records.heed_reversals(edit withdrawals, edit refusals)
  records.outlast_corrections(edit withdrawals, edit refusals, divisions)
  records.carry(edit refusals, divisions)
  indirect = records.named_by_everything(withdrawals)

  var slips = take records.slips
  slips.retain(slip => records.counted.has(slip.trip_id))
  History {
    slips,
    withdrawals,
    past: take records.past,
    indirect,
    refusals,
    corrections: records.corrections.holding(records.counted)
      .map(at => records.corrections.links[at].correction),
    spellings: take records.spellings,
  }
}

data PaperCount is sql.Row { child_id: ChildId, papers: Int }

// The most papers that `load_history` would read, for each child who has any.
pub fn count_papers(
  edit tx: Tx,
  user: User,
  trip_id: TripId,
  children: [ChildId],
) -> Map<ChildId, Int> {
  linked = trips.linked(edit tx, trip_id)
  counts = tx.all<PaperCount>("""
    select child_id, count(*) as papers from (
      select child_id from {user.slips()} where trip_id = any({linked})
      union all select child_id from {user.withdrawals()} where trip_ids && {linked}::bigint[]
      union all select child_id from {user.refusals()}
        where (trip_id || reached) && {linked}::bigint[]
    ) paper
    where child_id = any({children}) group by child_id
    """)

  Map.of(counts, count => (count.child_id, count.papers))
}

pub spec fn is_latest_history(history: History, trip_id: TripId, children: [ChildId]) -> Bool {
  last load_history(_, _, of_trip, of_children) returned found
    and of_trip == trip_id
    and of_children == children
    and found == history
}
