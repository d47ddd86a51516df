// Harm that never happens, worded from a family's side.
part of consent

pub proof fn nobody_goes_without_a_slip(history: History, child: ChildId, plan: parts.Plan) {
  require every slip in history.slips { slip.child_id != child }

  claim not history.missing(child, plan).is_empty()
}

pub proof fn dropping_voids_nothing(history: History, child: ChildId, before: Parts, after: Parts) {
  require every part: Part {
    if after.has(part) { before.has(part) }
  }

  claim if history.missing(child, before).is_empty() { history.missing(child, after).is_empty() }
  claim history.missing(child, after).without(history.missing(child, before)).is_empty()
}

// Whatever was signed in the meantime, going back to a plan asks again only for what was withdrawn.
pub proof fn undoing_revives(then: History, now: History, child: ChildId, plan: Parts, part: Part) {
  require every slip in then.slips { now.slips.has(slip) }
  require every withdrawal in now.withdrawals {
    then.withdrawals.has(withdrawal)
      or every slip in then.slips { not withdrawal.takes(slip, part) }
  }

  require every slip in then.slips {
    if now.voided_since(slip, part) { then.voided_since(slip, part) }
  }

  claim if now.missing(child, plan).has(part) { then.missing(child, plan).has(part) }
}

// A guardian who signs for just what they're asked is never asked for more.
pub proof fn signing_what_is_asked_clears(then: History, now: History, new: Slip, plan: Parts) {
  require now.slips == then.slips + [new] and now.withdrawals == then.withdrawals
  require new.signer_is_guardian and new.accepted.value == then.missing(new.child_id, plan)
  require every withdrawal in then.withdrawals { withdrawal.id < new.id }

  claim now.missing(new.child_id, plan).is_empty()
}

// The slip's signer has since said no to `part`, by name or by withdrawing everything from a trip
// where they had accepted it, on any slip. This doesn't call `takes`, so that a mistake there would
// show.
spec fn History.said_no_since(self, slip: Slip, part: Part) -> Bool {
  any later in @withdrawals {
    later.id > slip.id
      and later.child_id == slip.child_id
      and later.guardian_id == slip.guardian_id
      and ((later.parts is some(named) and named.value.has(part))
        or (later.parts is none and any given in @slips {
          given.id < later.id
            and given.child_id == later.child_id
            and given.guardian_id == later.guardian_id
            and later.trip_ids.has(given.trip_id)
            and given.accepted.value.has(part)
        }))
  }
}

// If each guardian's last word on a part was no, the child goes on no trip that has it.
pub proof fn no_means_no(history: History, child: ChildId, plan: Parts, part: Part) {
  require every slip in history.slips {
    if slip.child_id == child and slip.signer_is_guardian and slip.accepted.value.has(part) {
      history.said_no_since(slip, part)
    }
  }

  claim if plan.has(part) { not history.missing(child, plan).is_empty() }
  claim if plan.has(part) { history.missing(child, plan).has(part) }
}

// If each guardian who signed has since withdrawn everything, the child goes nowhere. That holds
// for any plan, so no edit or undo brings any of it back.
pub proof fn no_to_everything_means_no(history: History, child: ChildId, plan: parts.Plan) {
  require every slip in history.slips {
    if slip.child_id == child and slip.signer_is_guardian {
      any later in history.withdrawals {
        later.id > slip.id
          and later.child_id == child
          and later.guardian_id == slip.guardian_id
          and later.parts is none
          and later.trip_ids.has(slip.trip_id)
      }
    }
  }

  claim not history.missing(child, plan).is_empty()
  claim every part: Part { history.missing(child, plan).has(part) == plan.has(part) }
}

// A withdrawal gives no consent, and takes none from another guardian's slip or another child's.
pub proof fn withdrawing_only_takes_ones_own(
  then: History,
  now: History,
  new: Withdrawal,
  at: Size,
  plan: Parts,
) {
  require now.slips == then.slips and now.withdrawals == then.withdrawals + [new]
  require at < now.slips.size

  spec slip = now.slips[at]
  claim now.covered(plan)[at].without(then.covered(plan)[at]).is_empty()
  claim if slip.guardian_id != new.guardian_id or slip.child_id != new.child_id {
    then.covered(plan)[at].without(now.covered(plan)[at]).is_empty()
  }
}
