// Reading the rows that may bear on some children's consent for a trip. histories.stet applies the
// rules to them.
import sql
import server/db { Tx }
import ./access { ChildId, TripId, User }
import ./backgrounds { Background }
import ./consent { No, Slip }
import ./older_builds
import ./past { Division }

// `slips` are for any of the trip's relatives, and `noes` are oldest first. `seats` has the rosters
// of the trips that were resumed in `divisions`. Those two only matter if there's a refusal.
pub data Records {
  background: read Background,
  slips: List<Slip>,
  noes: List<No>,
  divisions: List<Division>,
  seats: Set<Seat>,
}

pub data Seat is sql.Row { trip_id: TripId, child_id: ChildId }

pub fn load(edit tx: Tx, user: User, background: Background, children: [ChildId]) -> Records {
  linked = background.graph.trips()
  slips = find_slips(edit tx, user, linked, children)
  rows = find_noes(edit tx, user, background.counted.keys(), linked, children)
  var noes = List<No>(), refused_for = Set<ChildId>()
  for NoRow { no, heeds_reversals } in take rows {
    if no.kind == :refusal { refused_for.add(no.child_id) }
    noes.push(if heeds_reversals { no } else { older_builds.repaired(no, background, slips) })
  }

  divisions = if refused_for.is_empty() { [] } else { background.graph.divisions() }
  resumed = divisions.flat_map(division => division.pieces).map(piece => piece.resumed)
  seats = find_seats(edit tx, user, resumed, refused_for.keys())
  Records { background, slips, noes, divisions, seats }
}

fn find_slips(edit tx: Tx, user: User, trip_ids: [TripId], children: [ChildId]) -> List<Slip> {
  tx.all<Slip>("""
    select *, exists (
      select 1 from {user.guardianships()}
      where guardianship.child_id = slip.child_id and guardianship.guardian_id = slip.guardian_id
    ) as signer_is_guardian
    from {user.slips()}
    where trip_id = any({trip_ids}) and child_id = any({children}) order by id
    """)
}

// If it doesn't heed reversals, an older build stored it.
data NoRow is sql.Row { no: No, heeds_reversals: Bool }

// The withdrawals that hold for a `counted` trip, and the refusals for any `linked` one, since
// those may be carried over. A withdrawal was made on the trips in its lineage that have no heir
// there.
fn find_noes(
  edit tx: Tx,
  user: User,
  counted: [TripId],
  linked: [TripId],
  children: [ChildId],
) -> List<NoRow> {
  tx.all<NoRow>("""
    select *, exists (
      select 1 from {user.guardianships()}
      where guardianship.child_id = paper.child_id and guardianship.guardian_id = paper.guardian_id
    ) as maker_is_guardian
    from (
      select id, child_id, guardian_id, other_spellings, heeds_reversals, reached, recorded_by,
        recorded_at,
        case when parts is null then 'withdrawal_of_everything' else 'named_withdrawal' end as kind,
        parts,
        array(
          select unnest(withdrawal.trip_ids)
          except select source_id from {access.sources()} where trip_id = any(withdrawal.trip_ids)
          order by 1
        ) as made_on,
        trip_ids as lineage
      from {user.withdrawals()}
      where (trip_ids || reached) && {counted}::bigint[] and child_id = any({children})
      union all
      select id, child_id, guardian_id, other_spellings, heeds_reversals, reached, recorded_by,
        recorded_at, 'refusal', parts, array[trip_id], array[]::bigint[]
      from {user.refusals()}
      where (trip_id || reached) && {linked}::bigint[] and child_id = any({children})
    ) paper
    order by id
    """)
}

fn find_seats(edit tx: Tx, user: User, trip_ids: [TripId], children: [ChildId]) -> Set<Seat> {
  if trip_ids.is_empty() { return Set() }
  Set.of(tx.all<Seat>("""
    select trip_id, child_id from {user.seats()}
    where trip_id = any({trip_ids}) and child_id = any({children})
    """))
}
