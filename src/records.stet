// Finding all that bears on a trip. A no reaches other trips than its own, so what it takes can
// depend on their papers too. That's worked out afresh each time, and nothing of it is stored.
import sql
import server/db { Tx }
import ./access { AccountId, ChildId, TripId, User }
import ./consent { History, Refusal, Slip, Withdrawal }
import ./corrections
import ./past { Family }
import ./trips

fn find_slips(edit tx: Tx, user: User, trip_ids: [TripId], children: [ChildId]) -> List<Slip> {
  tx.all<Slip>("""
    select *, exists (
      select 1 from {user.guardianships()}
      where guardianship.child_id = slip.child_id and guardianship.guardian_id = slip.guardian_id
    ) as signer_is_guardian
    from {user.slips()}
    where trip_id = any({trip_ids}) and child_id = any({children}) order by id
    """)
}

fn find_refusals(
  edit tx: Tx,
  user: User,
  trip_ids: [TripId],
  children: [ChildId],
) -> List<Refusal> {
  tx.all<Refusal>("""
    select *, exists (
      select 1 from {user.guardianships()}
      where guardianship.child_id = refusal.child_id
        and guardianship.guardian_id = refusal.guardian_id
    ) as maker_is_guardian
    from {user.refusals()}
    where (trip_id || reached) && {trip_ids}::bigint[] and child_id = any({children}) order by id
    """)
}

// A withdrawal has the whole lineage of the trips that it was made on, so they're those with no
// heir in it.
fn find_withdrawals(
  edit tx: Tx,
  user: User,
  trip_ids: [TripId],
  children: [ChildId],
) -> List<Withdrawal> {
  tx.all<Withdrawal>("""
    select *, array(
      select unnest(withdrawal.trip_ids)
      except select source_id from {access.sources()} where trip_id = any(withdrawal.trip_ids)
      order by 1
    ) as made_on
    from {user.withdrawals()}
    where (trip_ids || reached) && {trip_ids}::bigint[] and child_id = any({children}) order by id
    """)
}

// `counted` has the trips whose slips count for the one in question. `slips` has the others' too.
data Records { family: Family, counted: Set<TripId>, slips: List<Slip> }

// ## Withdrawals of everything

// Whose no it is, and the trips that it was made on and reached. Of several with one address, the
// latest takes all that the others do, for any part that it names.
type Address = (ChildId, AccountId, List<TripId>, List<TripId>)

fn latest_of_everything(withdrawals: [Withdrawal]) -> List<Withdrawal> {
  var seen = Set<Address>(), latest = List<Withdrawal>()
  for _, no in reverse withdrawals {
    if no.parts is none and seen.add((no.child_id, no.guardian_id, no.made_on, no.reached)) {
      latest.push(no)
    }
  }

  latest
}

// Withdrawing everything is as good as naming each part of the slips that counted where it was
// made. So it is for the other slips that it voids, if they had been joined with this trip by then.
// The history doesn't have either kind, so this names their parts, and their other spellings.
fn Records.named_by_everything(self, withdrawals: [Withdrawal]) -> List<Withdrawal> {
  latest = latest_of_everything(withdrawals)
  if latest.is_empty() { return [] }
  nameable = latest.map(no => @family.counted(no.made_on))
  var named = List<Withdrawal>(), naming = Map<TripId, List<Withdrawal>>()
  for slip in @slips {
    if @counted.has(slip.trip_id) { continue }
    edit noes = naming.get_or_insert_by(slip.trip_id, () => {
      joined = @family.with_heirs(slip.trip_id).intersection(@counted)
      List.filled_by(latest.size, at => at).filter_map(at => {
        no = latest[at]
        is_named =
          nameable[at].has(slip.trip_id) or (no.reached + no.trip_ids).any(id => joined.has(id))
        if is_named { some(no) } else { none }
      })
    })

    if consent.last_to_void(slip, noes) is some(last) {
      named.push(Withdrawal { ..last, parts: slip.accepted, other_spellings: none })
    }
  }

  named + withdrawals.filter_map(no => {
    if no.parts is not none or no.other_spellings is none { return none }
    Withdrawal { ..no, parts: no.other_spellings, other_spellings: none }
  })
}

// ## The whole history

pub fn load_history(edit tx: Tx, user: User, trip_id: TripId, children: [ChildId]) -> History {
  family = past.load_family(edit tx, trip_id)
  ends = family.current(trip_id)
  (its_past, counted) = (family.past_of(ends), family.counted(ends))
  withdrawals = find_withdrawals(edit tx, user, counted.keys(), children)
  refusals = find_refusals(edit tx, user, counted.keys(), children)
  (made, spellings) = corrections.find(edit tx, its_past)
  all_slips = find_slips(edit tx, user, family.trips(), children)

  records = Records { family, counted, slips: all_slips }
  indirect = records.named_by_everything(withdrawals)
  var slips = take records.slips
  slips.retain(slip => counted.has(slip.trip_id))
  History { slips, withdrawals, past: its_past, indirect, refusals, corrections: made, spellings }
}

data PaperCount is sql.Row { child_id: ChildId, papers: Int }

// The most papers that `load_history` would read, for each child who has any.
pub fn count_papers(
  edit tx: Tx,
  user: User,
  trip_id: TripId,
  children: [ChildId],
) -> Map<ChildId, Int> {
  linked = trips.linked(edit tx, trip_id)
  counts = tx.all<PaperCount>("""
    select child_id, count(*) as papers from (
      select child_id from {user.slips()} where trip_id = any({linked})
      union all select child_id from {user.withdrawals()} where trip_ids && {linked}::bigint[]
      union all select child_id from {user.refusals()}
        where (trip_id || reached) && {linked}::bigint[]
    ) paper
    where child_id = any({children}) group by child_id
    """)

  Map.of(counts, count => (count.child_id, count.papers))
}

pub spec fn is_latest_history(history: History, trip_id: TripId, children: [ChildId]) -> Bool {
  last load_history(_, _, of_trip, of_children) returned found
    and of_trip == trip_id
    and of_children == children
    and found == history
}
