// Signing slips, and finding those that bear on a trip.
import error
import json { Json }
import sql { Row }
import server/db { Tx }
import server/http { Created }
import server/row
import server/row_ids
import server/verbs { Verbs }
import ./access { AccountId, ChildId, SlipId, TripId, User }
import ./consent { Slip, Withdrawal }
import ./parts { Parts, SentParts }
import ./trips { Trip }

pub fn add_routes(edit router: http.Router<Text>) {
  router.query("GET /trips/:trip_id/children/:child_id", show_status)
  router.change("POST /trips/:trip_id/children/:child_id/slips", sign)
}

pub data SlipRow is Row {
  id: SlipId,
  trip_id: TripId,
  child_id: ChildId,
  guardian_id: AccountId,
  recorded_by: AccountId,
  recorded_at: Moment,
  signer_is_guardian: Bool,
  accepted: json.AsText<Parts>,
  withdrawals: json.AsText<List<Withdrawal>>,
}

pub fn SlipRow.slip(self) -> Slip {
  Slip {
    child_id: @child_id,
    signer_is_guardian: @signer_is_guardian,
    accepted: @accepted.value,
    withdrawals: @withdrawals.value,
  }
}

pub fn load(edit tx: Tx, user: User, trip_id: TripId, child_ids: [ChildId]) -> List<SlipRow> {
  lineage = trips.lineage(edit tx, trip_id)
  tx.all<SlipRow>("""
    select id, trip_id, child_id, guardian_id, recorded_by, recorded_at, accepted,
      exists (
        select 1 from {user.guardianships()}
        where guardianship.child_id = slip.child_id and guardianship.guardian_id = slip.guardian_id
      ) as signer_is_guardian,
      to_jsonb(array(
        select to_jsonb(withdrawal) from {user.withdrawals()}
        where withdrawal.slip_id = slip.id order by withdrawal.id
      )) as withdrawals
    from {user.slips()}
    where trip_id = any({lineage}) and child_id = any({child_ids})
    order by id
    """)
}

// The slips of all the children on a trip whom the caller may see.
pub fn of_trip(edit tx: Tx, user: User, trip: Trip) -> List<Slip> {
  load(edit tx, user, trip.id, trip.children).map(found => found.slip())
}

// ## Where one child stands

// `trip_id` is the trip that it was signed for. It still counts if `covers` has anything in it.
data SlipView is Json {
  id: SlipId,
  trip_id: TripId,
  guardian_id: AccountId,
  recorded_by: AccountId,
  recorded_at: Moment,
  accepted: Parts,
  withdrawals: List<Withdrawal>,
  counts: Bool,
  covers: Parts,
}

fn SlipRow.view(self, plan: Parts) -> SlipView {
  covers = @slip().covered(plan)
  SlipView {
    id: @id,
    trip_id: @trip_id,
    guardian_id: @guardian_id,
    recorded_by: @recorded_by,
    recorded_at: @recorded_at,
    accepted: @accepted.value,
    withdrawals: @withdrawals.value,
    counts: not covers.is_empty(),
    covers,
  }
}

data Status is Json {
  trip_id: TripId,
  child_id: ChildId,
  cleared: Bool,
  missing: Parts,
  slips: List<SlipView>,
}

Status is row_ids.Searchable {
  skip missing
  skip slips
}

fn status_of(edit tx: Tx, user: User, trip: Trip, child_id: ChildId) -> Status {
  rows = load(edit tx, user, trip.id, [child_id])
  missing = consent.missing(trip.plan.value, rows.map(found => found.slip()))
  slips = rows.map(found => found.view(trip.plan.value))
  Status { trip_id: trip.id, child_id, cleared: missing.is_empty(), missing, slips }
}

fn find_trip_of(edit tx: Tx, user: User, trip_id: TripId, child_id: ChildId) -> Trip {
  trip = trips.find_current(edit tx, user, trip_id)
  if not trip.children.has(child_id) { fail error.not_found() }
  trip
}

fn show_status(user: User, edit tx: Tx, trip_id: TripId, child_id: ChildId) -> Status {
  trip = find_trip_of(edit tx, user, trip_id, child_id)
  status_of(edit tx, user, trip, child_id)
}

// ## Signing

// From one guardian, for one child and trip.
const max_slips = 100

// A slip spells out what it accepts, so an edit that the guardian hasn't seen is never accepted for
// them. It may be for an earlier plan, as a paper one often is.
data NewSlip is Json { accepts: SentParts, guardian_id: AccountId? = none }

fn sign(
  user: User,
  edit tx: Tx,
  trip_id: TripId,
  child_id: ChildId,
  new: NewSlip,
) -> Created<Status> {
  trip = find_trip_of(edit tx, user, trip_id, child_id)
  signer = user.as_signer(edit tx, child_id, new.guardian_id else user.id)
  signed = tx.one<Int>("select count(*) from {signer.slips()} where trip_id = {trip_id}")
  if row.required(signed) >= max_slips {
    fail error.conflict("That guardian has signed {max_slips} already.", code: "too_many_slips")
  }

  tx.execute("""
    insert into {signer.slips()} (trip_id, child_id, guardian_id, recorded_by, accepted)
    values ({trip_id}, {signer.child_id}, {signer.guardian_id}, {signer.recorded_by},
      {json.AsText(new.accepts)})
    """)

  Created(status_of(edit tx, user, trip, child_id))
}
