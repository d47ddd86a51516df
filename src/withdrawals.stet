// Withdrawing consent. A withdrawal is kept with the slips that it takes from, and not with the
// trip, so it follows them wherever they count.
import error
import json { Json }
import server/db { Tx }
import server/http
import server/verbs { Verbs }
import ./access { AccountId, ChildId, TripId, User }
import ./consent { Slip }
import ./parts { Parts, SentParts }
import ./slips
import ./trips

pub fn add_routes(edit router: http.Router<Text>) {
  router.change("POST /trips/:trip_id/children/:child_id/withdrawals", withdraw)
}

// With no `parts`, it withdraws everything.
data NewWithdrawal is Json { parts: SentParts? = none, guardian_id: AccountId? = none }

// Otherwise a guardian who misspelled a part, or named the wrong trip, would think it withdrawn.
fn was_accepted(wanted: Parts?, signed: [Slip]) -> Bool {
  var unmatched = wanted else return not signed.is_empty()
  for slip in signed { unmatched = unmatched.without(slip.accepted) }
  unmatched.is_empty()
}

// The child needn't be on the roster, since putting them back on it would revive their slips.
fn withdraw(user: User, edit tx: Tx, trip_id: TripId, child_id: ChildId, new: NewWithdrawal) {
  trip = trips.find(edit tx, user, trip_id)
  signer = user.as_signer(edit tx, child_id, new.guardian_id else user.id)
  own = slips.load(edit tx, user, trip.id, [child_id])
    .filter(row => row.guardian_id == signer.guardian_id)
  if not was_accepted(new.parts, own.map(row => row.slip())) {
    fail error.conflict(
      "Nothing was withdrawn, since this guardian never accepted some of that.",
      code: "never_accepted",
    )
  }

  for row in own {
    taken = row.slip().to_withdraw(new.parts)
    if taken.is_empty() { continue }
    tx.execute("""
      insert into {signer.withdrawals()} (slip_id, parts, recorded_by)
      values ({row.id}, {json.AsText(taken)}, {signer.recorded_by})
      """)
  }
}
