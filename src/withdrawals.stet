// Withdrawing consent. A withdrawal holds wherever the slips that it takes from count, so moving a
// child from one half of a divided trip to the other doesn't escape it.
import error
import json { Json }
import server/db { Tx }
import server/http
import server/verbs { Verbs }
import ./access { AccountId, ChildId, TripId, User }
import ./consent { Slip }
import ./parts { Parts, SentParts }
import ./slips
import ./trips

pub fn add_routes(edit router: http.Router<Text>) {
  router.change("POST /trips/:trip_id/children/:child_id/withdrawals", withdraw)
}

// From one guardian, for one child and trip. Past it, they can still withdraw everything.
const max_withdrawals = 100

// With no `parts`, it withdraws everything.
data NewWithdrawal is Json { parts: SentParts? = none, guardian_id: AccountId? = none }

// Otherwise a guardian who misspelled a part, or named the wrong trip, would think it withdrawn.
fn was_accepted(wanted: Parts?, signed: [Slip]) -> Bool {
  var unmatched = wanted else return not signed.is_empty()
  for slip in signed { unmatched = unmatched.without(slip.accepted.value) }
  unmatched.is_empty()
}

// The child may be off the roster and the trip replaced, since their slips could count again.
fn withdraw(user: User, edit tx: Tx, trip_id: TripId, child_id: ChildId, new: NewWithdrawal) {
  history = slips.load_history(edit tx, user, trip_id, [child_id])

  // A slip can count for a trip that its guardian doesn't see, if that was made from the one that
  // they signed for. So a trip is only hidden from those who have nothing on it to withdraw.
  if history.slips.is_empty() { _ = trips.find(edit tx, user, trip_id) }
  signer = user.as_signer(edit tx, child_id, new.guardian_id else user.id)
  signed = history.slips.filter(slip => slip.guardian_id == signer.guardian_id)
  earlier = history.withdrawals.filter(withdrawal => withdrawal.guardian_id == signer.guardian_id)
  if not was_accepted(new.parts, signed) {
    fail error.conflict(
      "Nothing was withdrawn, since this guardian never accepted some of that.",
      code: "never_accepted",
    )
  }

  // Withdrawing everything has no quota, so a repeat of it isn't stored.
  if signed.all(slip => earlier.any(withdrawal => withdrawal.takes_all_of(slip)))
      and new.parts is none {
    return
  }

  if new.parts is not none and earlier.size >= max_withdrawals {
    fail error.conflict(
      "Too many withdrawals. Withdraw everything, and sign for the rest.",
      code: "too_many_withdrawals",
    )
  }

  lineage = trips.lineage(edit tx, trip_id)
  named = new.parts.map(sent => json.AsText(sent))
  tx.execute("""
    insert into {signer.withdrawals()} (trip_ids, child_id, guardian_id, parts, recorded_by)
    values ({lineage}::bigint[], {signer.child_id}, {signer.guardian_id}, {named},
      {signer.recorded_by})
    """)
}
