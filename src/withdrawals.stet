// Withdrawing consent. A withdrawal holds wherever the slips that it takes from count, so moving a
// child from one half of a divided trip to the other doesn't escape it. everything.stet has what's
// special about withdrawing everything.
import error
import json { Json }
import server/db { Tx }
import server/http
import server/verbs { Verbs }
import ./access { AccountId, ChildId, Signer, TripId, User }
import ./backgrounds
import ./consent { History, Slip }
import ./everything
import ./histories { is_latest_history, load_history }
import ./parts { Part, Parts, SentParts }
import ./quota
import ./spelling { Spellings }
import ./trips

pub fn add_routes(edit router: http.Router<Text>) {
  router.change("POST /trips/:trip_id/children/:child_id/withdrawals", withdraw)
}

// From one guardian, for one child and trip. Past it, they can still withdraw everything.
const max_withdrawals = 100

// With no `parts`, it withdraws everything.
data NewWithdrawal is Json { parts: SentParts? = none, guardian_id: AccountId? = none }

spec fn has_signed(history: History, guardian: AccountId, wanted: Parts?) -> Bool {
  if wanted is some(named) {
    every part: Part {
      if named.has(part) {
        any slip in history.slips {
          slip.guardian_id == guardian
            and history.spellings.relates(slip.accepted.value, slip.recorded_at, part)
        }
      }
    }
  } else {
    any slip in history.slips { slip.guardian_id == guardian }
  }
}

// Otherwise a guardian who misspelled a part, or named the wrong trip, would think it withdrawn.
fn was_accepted(wanted: Parts?, signed: [Slip], spellings: Spellings) -> Bool {
  claim if wanted is none { result == not signed.is_empty() }
  claim if wanted is some(named) {
    result == every part: Part {
      if named.has(part) {
        any slip in signed {
          spellings.relates(slip.accepted.value, slip.recorded_at, part)
        }
      }
    }
  }

  named = wanted else return not signed.is_empty()
  var unmatched = named
  for at, slip in signed {
    invariant every part: Part {
      unmatched.has(part)
        == (named.has(part) and every done in signed[..at] {
          not spellings.relates(done.accepted.value, done.recorded_at, part)
        })
    }

    unmatched = unmatched
      .without(slip.accepted.value)
      .without(spellings.others(slip.accepted.value, slip.recorded_at))
  }

  unmatched.is_empty()
}

type Decision = allowed | never_accepted | too_many

fn decide(history: History, guardian: AccountId, wanted: Parts?) -> Decision {
  claim (result == :never_accepted) == not has_signed(history, guardian, wanted)

  // No quota stands in the way of withdrawing everything.
  claim if result == :too_many {
    wanted is not none
      and history.withdrawals.count(earlier => earlier.guardian_id == guardian) >= 100
  }

  signed = history.slips.filter(slip => slip.guardian_id == guardian)
  if not was_accepted(wanted, signed, history.spellings) { return :never_accepted }
  made = history.withdrawals.count(earlier => earlier.guardian_id == guardian)
  if wanted is not none and made >= max_withdrawals { :too_many } else { :allowed }
}

// Those of the parts that it names, or else of all that it could have named, in any spelling.
fn other_spellings(history: History, guardian: AccountId, wanted: Parts?) -> Parts {
  if wanted is some(named) { return history.spellings.others(named, none) }
  everything.other_spellings(history.spellings, history.slips, slip => slip.guardian_id == guardian)
}

fn save(
  edit tx: Tx,
  signer: Signer,
  lineage: [TripId],
  reached: [TripId],
  parts: Parts?,
  others: Parts,
) {
  claim if succeeds and parts is not none { quota.check_room(_, signer) returned _ }
  claim if parts is none { quota.check_room never called }

  if parts is not none { quota.check_room(edit tx, signer) }
  named = parts.map(sent => json.AsText(sent))
  tx.execute("""
    insert into {signer.withdrawals()}
      (trip_ids, reached, child_id, guardian_id, parts, other_spellings, heeds_reversals,
        recorded_by)
    values ({lineage}::bigint[], {reached}::bigint[], {signer.child_id}, {signer.guardian_id},
      {named}, {spelling.as_stored(others)}, true, {signer.recorded_by})
    """)
}

// The child may be off the roster and the trip replaced, since their slips could count again.
fn withdraw(user: User, edit tx: Tx, trip_id: TripId, child_id: ChildId, new: NewWithdrawal) {
  // A guardian who's told that it's withdrawn has had it saved, or had nothing left to withdraw.
  claim if succeeds {
    save returned _ or (new.parts is none and everything.is_repeat returned true)
  }

  claim before everything.is_repeat(_, signer, history, background) {
    is_latest_history(history, trip_id, [child_id])
      and background.trip_id == trip_id
      and signer.child_id == child_id
      and signer.guardian_id == (new.guardian_id else user.id)
  }

  claim before decide(history, guardian, wanted) {
    is_latest_history(history, trip_id, [child_id])
      and guardian == (new.guardian_id else user.id)
      and wanted == new.parts
  }

  // It's saved as it was sent, for this trip's whole lineage.
  claim before save(_, signer, saved_for, _, parts, _) {
    last backgrounds.load(_, of_trip) returned found
      and of_trip == trip_id
      and saved_for == found.graph.lineage(trip_id)
      and signer.child_id == child_id
      and signer.guardian_id == (new.guardian_id else user.id)
      and parts == new.parts
  }

  // It's saved with each other spelling that the parts it names have on this trip.
  claim before save(_, _, _, _, parts, others) {
    last load_history returned history
      and if parts is some(named) { history.spellings.are_others(named, none, others) }
  }

  background = backgrounds.load(edit tx, trip_id)
  history = load_history(edit tx, user, background, [child_id])

  // A slip can count for a trip that its guardian doesn't see, if that was made from the one that
  // they signed for. So a trip is only hidden from those who have nothing on it to withdraw.
  if history.slips.is_empty() { _ = trips.find(edit tx, user, trip_id) }
  signer = user.as_signer(edit tx, child_id, new.guardian_id else user.id)
  match decide(history, signer.guardian_id, new.parts) {
    :allowed => {
      if new.parts is none and everything.is_repeat(edit tx, signer, history, background) { return }
      (lineage, reached) =
        (background.graph.lineage(trip_id), background.graph.sharing_a_past(trip_id))
      others = other_spellings(history, signer.guardian_id, new.parts)
      save(edit tx, signer, lineage, reached, new.parts, others)
    }
    :never_accepted => fail error.conflict(
      "Nothing was withdrawn, since this guardian never accepted some of that.",
      code: "never_accepted",
    )
    :too_many => fail error.conflict(
      "Too many withdrawals. Withdraw everything, and sign for the rest.",
      code: "too_many_withdrawals",
    )
  }
}
