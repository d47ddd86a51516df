// Which slips still count. A slip keeps what its guardian accepted, and is compared afresh with the
// plan each time. No change to a trip touches a slip, which is why undoing one revives consent.
import json { Json }
import ./access { AccountId, ChildId }
import ./parts { Part, Parts }

pub data Withdrawal { parts: Parts, recorded_by: AccountId, recorded_at: Moment }
pub Withdrawal is Json

pub data Slip {
  child_id: ChildId,
  signer_is_guardian: Bool,  // as things now stand
  accepted: Parts,
  withdrawals: List<Withdrawal>,
}

pub spec fn Slip.has_withdrawn(self, part: Part) -> Bool {
  any withdrawal in @withdrawals { withdrawal.parts.has(part) }
}

pub spec fn Slip.covers(self, part: Part) -> Bool {
  @signer_is_guardian and @accepted.has(part) and not @has_withdrawn(part)
}

// What the signer accepted and hasn't withdrawn, whether or not it's in the plan.
fn Slip.standing(self) -> Parts {
  claim every part: Part {
    result.has(part) == (@accepted.has(part) and not @has_withdrawn(part))
  }

  var left = @accepted
  for at, withdrawal in @withdrawals {
    invariant every part: Part {
      left.has(part)
        == (@accepted.has(part) and every done in @withdrawals[..at] { not done.parts.has(part) })
    }

    left = left.without(withdrawal.parts)
  }

  left
}

// The parts of `plan` that this slip still counts for.
pub fn Slip.covered(self, plan: Parts) -> Parts {
  claim every part: Part { result.has(part) == (plan.has(part) and @covers(part)) }

  if @signer_is_guardian { plan.shared_with(@standing()) } else { Parts {} }
}

// What a child with these slips still needs consent for. They're cleared if it's empty.
pub fn missing(plan: Parts, slips: [Slip]) -> Parts {
  claim every part: Part {
    result.has(part) == (plan.has(part) and every slip in slips { not slip.covers(part) })
  }

  var left = plan
  for at, slip in slips {
    invariant every part: Part {
      left.has(part) == (plan.has(part) and every done in slips[..at] { not done.covers(part) })
    }

    left = left.without(slip.covered(left))
  }

  left
}

// What a withdrawal of `wanted`, or else of everything, takes from this slip. That includes parts
// that the plan has dropped, since an undo could bring them back.
pub fn Slip.to_withdraw(self, wanted: read Parts?) -> Parts {
  claim every part: Part {
    result.has(part)
      == (is_wanted(part, wanted) and @accepted.has(part) and not @has_withdrawn(part))
  }

  if wanted is some(named) { @standing().shared_with(named) } else { @standing() }
}

pub spec fn is_wanted(part: Part, wanted: Parts?) -> Bool {
  if wanted is some(named) { named.has(part) } else { true }
}

// ## Harm that never happens

pub proof fn nobody_goes_without_a_slip(plan: parts.Plan) {
  claim not missing(plan, []).is_empty()

  prove plan.has(:date(plan.dates[0]))
}

pub proof fn dropping_parts_voids_nothing(before: Parts, after: Parts, slips: [Slip]) {
  require every part: Part {
    if after.has(part) { before.has(part) }
  }

  claim if missing(before, slips).is_empty() { missing(after, slips).is_empty() }
  claim missing(after, slips).without(missing(before, slips)).is_empty()
}

// Whatever was signed for other plans in the meantime, going back to this one asks for nothing new.
pub proof fn undoing_revives_consent(plan: Parts, slips_then: [Slip], slips_now: [Slip]) {
  require every slip in slips_then { slips_now.has(slip) }

  claim missing(plan, slips_now).without(missing(plan, slips_then)).is_empty()
}

pub proof fn no_plan_revives_a_withdrawal(plan: Parts, slips: [Slip], part: Part) {
  require every slip in slips {
    if slip.accepted.has(part) { slip.has_withdrawn(part) }
  }

  claim if plan.has(part) { not missing(plan, slips).is_empty() }
}
