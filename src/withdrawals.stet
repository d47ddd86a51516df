// Withdrawing consent. A withdrawal holds wherever the slips that it takes from count, so moving a
// child from one half of a divided trip to the other doesn't escape it.
import error
import json { Json }
import server/db { Tx }
import server/http
import server/row
import server/verbs { Verbs }
import ./access { AccountId, ChildId, Signer, TripId, User }
import ./consent { History, Slip }
import ./parts { Part, Parts, SentParts }
import ./quota
import ./records
import ./spelling { Spellings }
import ./trips

pub fn add_routes(edit router: http.Router<Text>) {
  router.change("POST /trips/:trip_id/children/:child_id/withdrawals", withdraw)
}

// From one guardian, for one child and trip. Past it, they can still withdraw everything.
const max_withdrawals = 100

// With no `parts`, it withdraws everything.
data NewWithdrawal is Json { parts: SentParts? = none, guardian_id: AccountId? = none }

spec fn has_signed(history: History, guardian: AccountId, wanted: Parts?) -> Bool {
  if wanted is some(named) {
    every part: Part {
      if named.has(part) {
        any slip in history.slips {
          slip.guardian_id == guardian
            and history.spellings.relates(slip.accepted.value, slip.recorded_at, part)
        }
      }
    }
  } else {
    any slip in history.slips { slip.guardian_id == guardian }
  }
}

// Otherwise a guardian who misspelled a part, or named the wrong trip, would think it withdrawn.
fn was_accepted(wanted: Parts?, signed: [Slip], spellings: Spellings) -> Bool {
  claim if wanted is none { result == not signed.is_empty() }
  claim if wanted is some(named) {
    result == every part: Part {
      if named.has(part) {
        any slip in signed {
          spellings.relates(slip.accepted.value, slip.recorded_at, part)
        }
      }
    }
  }

  named = wanted else return not signed.is_empty()
  var unmatched = named
  for at, slip in signed {
    invariant every part: Part {
      unmatched.has(part)
        == (named.has(part) and every done in signed[..at] {
          not spellings.relates(done.accepted.value, done.recorded_at, part)
        })
    }

    unmatched = unmatched
      .without(slip.accepted.value)
      .without(spellings.others(slip.accepted.value, slip.recorded_at))
  }

  unmatched.is_empty()
}

type Decision = record | nothing_left | never_accepted | too_many

// `takes_more` is whether withdrawing everything could take anything from another trip's slips.
fn decide(history: History, guardian: AccountId, wanted: Parts?, takes_more: Bool) -> Decision {
  claim (result == :never_accepted) == not has_signed(history, guardian, wanted)

  // No quota stands in the way of withdrawing everything.
  claim if result == :too_many {
    wanted is not none and history.withdrawals.count(past => past.guardian_id == guardian) >= 100
  }

  // It only goes unrecorded if all of the guardian's slips are void already, and so would stay void
  // if their link to the child changed.
  claim if result == :nothing_left {
    wanted is none and not takes_more and every slip in history.slips {
      if slip.guardian_id == guardian {
        any past in history.withdrawals {
          every part: Part { past.takes(slip, part, history.spellings) }
        }
      }
    }
  }

  signed = history.slips.filter(slip => slip.guardian_id == guardian)
  earlier = history.withdrawals.filter(withdrawal => withdrawal.guardian_id == guardian)
  if not was_accepted(wanted, signed, history.spellings) { return :never_accepted }
  if wanted is not none {
    return if earlier.size >= max_withdrawals { :too_many } else { :record }
  }

  // Withdrawing everything has no quota, so a repeat of it isn't stored.
  is_repeat = signed.all(slip => earlier.any(withdrawal => withdrawal.takes_all_of(slip)))
  if is_repeat and not takes_more { :nothing_left } else { :record }
}

// It couldn't if all of the guardian's slips for the child are void, on whatever trip. Nor could it
// if they last withdrew everything from the same trips, with no slip or correction since.
fn could_take_more(edit tx: Tx, signer: Signer, trip_id: TripId, lineage: [TripId]) -> Bool {
  reached = trips.current_heirs(edit tx, lineage)
  linked = trips.linked(edit tx, trip_id)
  row.required(tx.one<Bool>("""
    with signed as (
      select trip_id, max(id) as id from {signer.all_slips()}
      where child_id = {signer.child_id} group by trip_id
    ), voiding as (
      select * from {signer.all_withdrawals()} where child_id = {signer.child_id} and parts is null
    )
    select exists (
      select 1 from signed where not exists (
        select 1 from voiding where voiding.id > signed.id and signed.trip_id = any(trip_ids))
    ) and not exists (
      select 1 from voiding
      where id > (select max(id) from signed)
        and trip_ids @> {lineage}::bigint[] and trip_ids <@ {lineage}::bigint[]
        and reached @> {reached}::bigint[]
        and not exists (
          select 1 from {access.corrections()}
          where trip_id = any({linked}) and recorded_at >= voiding.recorded_at)
    )
    """))
}

// Those of the parts that it names, or else of all that it could have named, in any spelling.
fn other_spellings(history: History, guardian: AccountId, wanted: Parts?) -> Parts {
  if wanted is some(named) { return history.spellings.others(named, none) }
  consent.others_of_everything(
    history.spellings,
    history.slips,
    slip => slip.guardian_id == guardian,
  )
}

fn save(edit tx: Tx, signer: Signer, lineage: [TripId], parts: Parts?, others: Parts) {
  claim if succeeds and parts is not none { quota.check_room(_, signer) returned _ }
  claim if parts is none { quota.check_room never called }

  if parts is not none { quota.check_room(edit tx, signer) }
  named = parts.map(sent => json.AsText(sent))
  reached = trips.current_heirs(edit tx, lineage)
  tx.execute("""
    insert into {signer.withdrawals()}
      (trip_ids, reached, child_id, guardian_id, parts, other_spellings, heeds_reversals,
        recorded_by)
    values ({lineage}::bigint[], {reached}::bigint[], {signer.child_id}, {signer.guardian_id},
      {named}, {spelling.as_stored(others)}, true, {signer.recorded_by})
    """)
}

// The child may be off the roster and the trip replaced, since their slips could count again.
fn withdraw(user: User, edit tx: Tx, trip_id: TripId, child_id: ChildId, new: NewWithdrawal) {
  // A guardian who's told that it's withdrawn has had it saved, or had nothing left to withdraw.
  claim if succeeds { save returned _ or decide returned :nothing_left }
  claim before decide(history, guardian, wanted, _) {
    records.is_latest_history(history, trip_id, [child_id])
      and guardian == (new.guardian_id else user.id)
      and wanted == new.parts
  }

  // It's saved as it was sent, for this trip's whole lineage.
  claim before save(_, signer, saved_for, parts, _) {
    last trips.lineage(_, of_trip) returned lineage
      and of_trip == trip_id
      and saved_for == lineage
      and signer.child_id == child_id
      and signer.guardian_id == (new.guardian_id else user.id)
      and parts == new.parts
  }

  // It's saved with each other spelling that the parts it names have on this trip.
  claim before save(_, _, _, parts, others) {
    last records.load_history returned history
      and if parts is some(named) { history.spellings.are_others(named, none, others) }
  }

  history = records.load_history(edit tx, user, trip_id, [child_id])

  // A slip can count for a trip that its guardian doesn't see, if that was made from the one that
  // they signed for. So a trip is only hidden from those who have nothing on it to withdraw.
  if history.slips.is_empty() { _ = trips.find(edit tx, user, trip_id) }
  signer = user.as_signer(edit tx, child_id, new.guardian_id else user.id)
  lineage = trips.lineage(edit tx, trip_id)
  takes_more = new.parts is none and could_take_more(edit tx, signer, trip_id, lineage)
  match decide(history, signer.guardian_id, new.parts, takes_more) {
    :record => {
      others = other_spellings(history, signer.guardian_id, new.parts)
      save(edit tx, signer, lineage, new.parts, others)
    }
    :nothing_left => {}
    :never_accepted => fail error.conflict(
      "Nothing was withdrawn, since this guardian never accepted some of that.",
      code: "never_accepted",
    )
    :too_many => fail error.conflict(
      "Too many withdrawals. Withdraw everything, and sign for the rest.",
      code: "too_many_withdrawals",
    )
  }
}
