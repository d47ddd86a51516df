// Signing slips, and showing where a child stands.
import error
import format
import json { Json }
import server/db { Tx }
import server/http { Created }
import server/row
import server/row_ids
import server/verbs { Verbs }
import ./access { AccountId, ChildId, Signer, TripId, User }
import ./backgrounds
import ./consent { History, No, Slip }
import ./histories { is_latest_history, load_history }
import ./parts { Part, Parts, SentParts }
import ./quota
import ./spelling { Correction }
import ./trips { Trip }

pub fn add_routes(edit router: http.Router<Text>) {
  router.query("GET /trips/:trip_id/children/:child_id", show_status)
  router.with_errors(name_withdrawn_parts, group => {
    group.change("POST /trips/:trip_id/children/:child_id/slips", sign)
  })
}

// ## Where one child stands

// A slip still counts if it covers any part of the plan.
data Verdict is Json { slip: format.Flat<Slip>, counts: Bool, covers: Parts }

// One of everything has no `parts`.
data ListedWithdrawal is Json {
  id: Int,
  trip_ids: List<TripId>,
  child_id: ChildId,
  guardian_id: AccountId,
  parts: Parts?,
  recorded_by: AccountId,
  recorded_at: Moment,
}

fn listed_withdrawal(no: No) -> ListedWithdrawal {
  No { id, lineage, child_id, guardian_id, recorded_by, recorded_at, .. } = no
  ListedWithdrawal {
    id,
    trip_ids: lineage,
    child_id,
    guardian_id,
    parts: no.parts?.value,
    recorded_by,
    recorded_at,
  }
}

data ListedRefusal is Json {
  id: Int,
  trip_id: TripId,
  guardian_id: AccountId,
  parts: Parts,
  recorded_by: AccountId,
  recorded_at: Moment,
}

fn listed_refusal(no: No) -> ListedRefusal {
  No { id, made_on, guardian_id, recorded_by, recorded_at, .. } = no
  ListedRefusal {
    id,
    trip_id: made_on.first() else panic("a refusal is made on one trip"),
    guardian_id,
    parts: no.parts?.value else panic("a refusal names its parts"),
    recorded_by,
    recorded_at,
  }
}

pub data Status {
  trip_id: TripId,
  child_id: ChildId,
  cleared: Bool,
  missing: Parts,
  refused: Parts,
  slips: List<Verdict>,
  withdrawals: List<ListedWithdrawal>,
  refusals: List<ListedRefusal>,
  corrections: List<Correction>,
}

pub Status is Json

// These are never deleted, so a repeated reply may show them.
pub Status is row_ids.Searchable {
  skip missing
  skip refused
  skip slips
  skip withdrawals
  skip refusals
  skip corrections
}

spec fn Verdict.is_exact(self, slip: Slip, plan: Parts, history: History) -> Bool {
  @slip.value == slip
    and @covers.has_no_repeats()
    and @counts == (any part: Part { plan.has(part) and history.covers(slip, part) })
    and every part: Part {
      @covers.has(part) == (plan.has(part) and history.covers(slip, part))
    }
}

spec fn Status.is_exact(self, trip: Trip, child_id: ChildId, history: History) -> Bool {
  plan = trip.plan.value
  @trip_id == trip.id
    and @child_id == child_id
    and @cleared == history.clears(child_id, plan)
    and history.lacks_exactly(child_id, plan, @missing)
    and history.refuses_exactly(child_id, plan, @refused)
    and @withdrawals == history.withdrawals.map(no => listed_withdrawal(no))
    and @refusals == history.refusals.map(no => listed_refusal(no))
    and @corrections == history.corrections
    and @slips.size == history.slips.size
    and every at, slip in history.slips { @slips[at].is_exact(slip, plan, history) }
}

pub fn status_of(edit tx: Tx, user: User, trip: Trip, child_id: ChildId) -> Status {
  claim if succeeds {
    last load_history(_, _, background, of_children) returned history
      and background.trip_id == trip.id
      and of_children == [child_id]
      and result.is_exact(trip, child_id, history)
  }

  background = backgrounds.load(edit tx, trip.id)
  history = load_history(edit tx, user, background, [child_id])
  missing = history.missing(child_id, trip.plan.value)
  covered = history.covered(trip.plan.value)
  slips = List.filled_by(covered.size, at => {
    covers = covered[at]
    Verdict { slip: format.Flat(history.slips[at]), counts: not covers.is_empty(), covers }
  })

  Status {
    trip_id: trip.id,
    child_id,
    cleared: missing.is_empty(),
    missing,
    refused: history.refused(child_id, trip.plan.value),
    slips,
    withdrawals: history.withdrawals.map(no => listed_withdrawal(no)),
    refusals: history.refusals.map(no => listed_refusal(no)),
    corrections: history.corrections,
  }
}

pub fn find_trip_of(edit tx: Tx, user: User, trip_id: TripId, child_id: ChildId) -> Trip {
  trip = trips.find_current(edit tx, user, trip_id)
  if not trip.children.has(child_id) { fail error.not_found() }
  trip
}

fn show_status(user: User, edit tx: Tx, trip_id: TripId, child_id: ChildId) -> Status {
  claim before status_of(_, _, trip, of_child) {
    last trips.find_current(_, _, asked) returned found
      and asked == trip_id
      and trip == found
      and of_child == child_id
  }

  claim if succeeds { last status_of returned status and result == status }

  trip = find_trip_of(edit tx, user, trip_id, child_id)
  status_of(edit tx, user, trip, child_id)
}

// ## Signing

// From one guardian, for one child and trip.
const max_slips = 100

// A slip spells out what it accepts, so an edit that the guardian hasn't seen is never accepted for
// them. It may be for an earlier plan, as a paper one often is.
data NewSlip is Json {
  accepts: SentParts,
  guardian_id: AccountId? = none,
  signed_again: Bool = false,
}

// The service can't know when a paper was signed, so it has to ask whether that was after a
// withdrawal or a refusal.
fn reject_if_declined(history: History, signer: Signer, accepts: Parts) {
  claim fails == any part: Part {
    history.spellings.reads(accepts, none, part)
      and (history.has_taken_back(signer.child_id, signer.guardian_id, part)
        or history.still_refuses(signer.child_id, signer.guardian_id, part))
  }

  given = history.spellings.with_later(accepts, none)
  declined = history.declined(signer.child_id, signer.guardian_id, given)
  if declined.is_empty() { return }
  fail error.with_sentence(
    error.conflict("That guardian has withdrawn or refused some of that.", code: "was_withdrawn"),
    `That guardian has withdrawn or refused {parts}. If they have signed again since, send signed_again.`,
    [("parts", declined.in_words())],
  )
}

// An error's own message is logged, and so can't have the names. This sends its sentence instead.
fn name_withdrawn_parts(_request: http.Request, failure: error.Error) -> http.Response {
  if failure.code == "was_withdrawn" and failure.sentence() is some((sentence, [(_, named)])) {
    message = sentence.replace(`{parts}`, named)
    body = json.object().put("error", message).put("code", failure.code).finish()
    return http.json(failure.status, body)
  }

  fail failure
}

fn save(edit tx: Tx, signer: Signer, trip_id: TripId, accepted: Parts) {
  claim if succeeds { quota.check_room(_, signer) returned _ }

  quota.check_room(edit tx, signer)
  signed = tx.one<Int>("select count(*) from {signer.slips()} where trip_id = {trip_id}")
  if row.required(signed) >= max_slips {
    fail error.conflict("That guardian has signed {max_slips} already.", code: "too_many_slips")
  }

  tx.execute("""
    insert into {signer.slips()} (trip_id, child_id, guardian_id, recorded_by, accepted)
    values ({trip_id}, {signer.child_id}, {signer.guardian_id}, {signer.recorded_by},
      {json.AsText(accepted)})
    """)
}

fn sign(
  user: User,
  edit tx: Tx,
  trip_id: TripId,
  child_id: ChildId,
  new: NewSlip,
) -> Created<Status> {
  claim if succeeds { save returned _ }
  claim before save(_, signer, signed_for, accepted) {
    signer.child_id == child_id
      and signer.guardian_id == (new.guardian_id else user.id)
      and signed_for == trip_id
      and accepted == new.accepts
  }

  // A slip in someone else's name undoes no withdrawal or refusal without `signed_again`.
  claim before save(_, signer, _, _) {
    signer.guardian_id == user.id
      or new.signed_again
      or (any reject_if_declined(history, checked, accepts) returned _ {
        is_latest_history(history, trip_id, [child_id])
          and checked == signer
          and accepts == new.accepts
      })
  }

  trip = find_trip_of(edit tx, user, trip_id, child_id)
  signer = user.as_signer(edit tx, child_id, new.guardian_id else user.id)
  if signer.guardian_id != user.id and not new.signed_again {
    background = backgrounds.load(edit tx, trip_id)
    reject_if_declined(load_history(edit tx, user, background, [child_id]), signer, new.accepts)
  }

  save(edit tx, signer, trip_id, new.accepts)
  Created(status_of(edit tx, user, trip, child_id))
}
