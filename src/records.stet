// Finding all that bears on a trip. A no reaches other trips than its own, so what it takes can
// depend on their papers too. That's worked out afresh each time, and nothing of it is stored.
part carrying, outlasting

import sql
import server/db { Tx }
import ./access { AccountId, ChildId, TripId, User }
import ./chaining { Chains, Corrections }
import ./consent { Carry, History, No, NoKind, Slip, Topic, WorkedOut, Yeses }
import ./corrections
import ./everything
import ./parts { Part, Parts }
import ./past { Graph, Past, Resumption }
import ./spelling { Earlier, Spellings }
import ./trips

fn find_slips(edit tx: Tx, user: User, trip_ids: [TripId], children: [ChildId]) -> List<Slip> {
  tx.all<Slip>("""
    select *, exists (
      select 1 from {user.guardianships()}
      where guardianship.child_id = slip.child_id and guardianship.guardian_id = slip.guardian_id
    ) as signer_is_guardian
    from {user.slips()}
    where trip_id = any({trip_ids}) and child_id = any({children}) order by id
    """)
}

// If it doesn't heed reversals, an older build stored it.
data NoRow is sql.Row { no: No, heeds_reversals: Bool }

// The withdrawals that hold for a `counted` trip, and the refusals for any `linked` one, since
// those may be carried over. A withdrawal was made on the trips in its lineage that have no heir
// there.
fn find_noes(
  edit tx: Tx,
  user: User,
  counted: [TripId],
  linked: [TripId],
  children: [ChildId],
) -> List<NoRow> {
  tx.all<NoRow>("""
    select *, exists (
      select 1 from {user.guardianships()}
      where guardianship.child_id = paper.child_id and guardianship.guardian_id = paper.guardian_id
    ) as maker_is_guardian
    from (
      select id, child_id, guardian_id, other_spellings, heeds_reversals, reached, recorded_by,
        recorded_at,
        case when parts is null then 'withdrawal_of_everything' else 'named_withdrawal' end as kind,
        parts,
        array(
          select unnest(withdrawal.trip_ids)
          except select source_id from {access.sources()} where trip_id = any(withdrawal.trip_ids)
          order by 1
        ) as made_on,
        trip_ids as lineage
      from {user.withdrawals()}
      where (trip_ids || reached) && {counted}::bigint[] and child_id = any({children})
      union all
      select id, child_id, guardian_id, other_spellings, heeds_reversals, reached, recorded_by,
        recorded_at, 'refusal', parts, array[trip_id], array[]::bigint[]
      from {user.refusals()}
      where (trip_id || reached) && {linked}::bigint[] and child_id = any({children})
    ) paper
    order by id
    """)
}

// `past`, `counted`, `in_force` and `spellings` are those of the trip in question. The corrections
// and slips are those of the whole graph.
pub data Records {
  graph: Graph,
  past: Past,
  counted: Set<TripId>,
  corrections: Corrections,
  in_force: List<Size>,
  spellings: Spellings,
  slips: List<Slip>,
}

// The corrections that would be in force if this trip were combined with the other.
fn Records.in_force_along_with(self, other: TripId) -> List<Size> {
  @corrections.in_force(@corrections.holding(@counted.union(@graph.counted([other]))))
}

// The kind of no, whose it is, and the trips that it was made on and reached. Of several with one
// address, the latest does all that the others do, for any part that it names. So only that one
// need be followed, and a guardian who records thousands doesn't hold up a departure list.
pub type Address = (NoKind, ChildId, AccountId, List<TripId>, List<TripId>)

pub fn address_of(no: No) -> Address {
  (no.kind, no.child_id, no.guardian_id, no.made_on, no.reached)
}

// ## What an older build stored

// It gave a no the spellings of corrections that had been taken back. So if a reversal came before
// one of those, this is how papers should have been read when it was recorded.
fn Records.spellings_overlooked(self, made_on: [TripId], recorded_at: Moment) -> Spellings? {
  if not @corrections.links.any(link => link.is_reversal()) { return none }
  in_force = @corrections.in_force_on_any(@graph, made_on, link => {
    link.correction.recorded_at < recorded_at
  })

  if not in_force.any(at => @corrections.links[at].is_reversal()) { return none }
  @corrections.spellings(in_force)
}

// The no as this build would have recorded it.
fn Records.repaired(self, take row: NoRow) -> No {
  no = take row.no
  if row.heeds_reversals or no.other_spellings is none { return no }
  spellings = @spellings_overlooked(no.made_on, no.recorded_at) else return no
  others = if no.parts is some(named) {
    spellings.others(named.value, none)
  } else {
    counted = @graph.counted(no.made_on)
    everything.other_spellings(spellings, @slips, slip => everything.could_name(no, counted, slip))
  }

  No { ..no, other_spellings: spelling.as_stored(others) }
}

// ## The whole history

fn Records.is_reached_by(self, refusal: No) -> Bool {
  not refusal.worked_out.carried.is_empty()
    or (refusal.made_on + refusal.reached).any(id => @counted.has(id))
}

fn find_records(edit tx: Tx, user: User, trip_id: TripId, children: [ChildId]) -> Records {
  graph = past.load_graph(edit tx, trip_id)
  ends = graph.current(trip_id)
  made = corrections.find(edit tx, graph)
  in_force = made.in_force_on_any(graph, ends, _ => true)
  slips = find_slips(edit tx, user, graph.trips(), children)
  (its_past, counted, spellings) =
    (graph.past_of(ends), graph.counted(ends), made.spellings(in_force))
  Records { graph, past: its_past, counted, corrections: made, in_force, spellings, slips }
}

pub fn load_history(edit tx: Tx, user: User, trip_id: TripId, children: [ChildId]) -> History {
  records = find_records(edit tx, user, trip_id, children)
  rows = find_noes(edit tx, user, records.counted.keys(), records.graph.trips(), children)
  var noes = List<No>()
  for row in take rows { noes.push(records.repaired(row)) }
  refused_for = noes.filter_map(no => if no.kind == :refusal { some(no.child_id) } else { none })
  divisions = records.find_divisions(edit tx, user, refused_for)

  var gained = records.gained_by_each(noes, divisions)
  var carried = records.carries_of_each(noes, gained, divisions)
  var voided = everything.voided_elsewhere(records, noes)
  var withdrawals = List<No>(), refusals = List<No>()
  for recorded in take noes {
    var also_names = voided.swap_remove(recorded.id) else []
    if gained.swap_remove(recorded.id) is some(more) { also_names.push(more) }
    worked_out = WorkedOut { also_names, carried: carried.swap_remove(recorded.id) else [] }
    no = No { ..recorded, worked_out }
    if no.kind != :refusal {
      withdrawals.push(no)
    } else if records.is_reached_by(no) {
      refusals.push(no)
    }
  }

  var slips = take records.slips
  slips.retain(slip => records.counted.has(slip.trip_id))
  History {
    slips,
    withdrawals,
    past: take records.past,
    refusals,
    corrections: records.corrections.holding(records.counted)
      .map(at => records.corrections.links[at].correction),
    spellings: take records.spellings,
  }
}

data PaperCount is sql.Row { child_id: ChildId, papers: Int }

// The most papers that `load_history` would read, for each child who has any.
pub fn count_papers(
  edit tx: Tx,
  user: User,
  trip_id: TripId,
  children: [ChildId],
) -> Map<ChildId, Int> {
  linked = trips.linked(edit tx, trip_id)
  counts = tx.all<PaperCount>("""
    select child_id, count(*) as papers from (
      select child_id from {user.slips()} where trip_id = any({linked})
      union all select child_id from {user.withdrawals()} where trip_ids && {linked}::bigint[]
      union all select child_id from {user.refusals()}
        where (trip_id || reached) && {linked}::bigint[]
    ) paper
    where child_id = any({children}) group by child_id
    """)

  Map.of(counts, count => (count.child_id, count.papers))
}

pub spec fn is_latest_history(history: History, trip_id: TripId, children: [ChildId]) -> Bool {
  last load_history(_, _, of_trip, of_children) returned found
    and of_trip == trip_id
    and of_children == children
    and found == history
}
