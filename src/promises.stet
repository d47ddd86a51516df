// Harm that never happens, worded from a family's side.
part of consent

pub proof fn nobody_goes_without_a_slip(history: History, child: ChildId, plan: parts.Plan) {
  require every slip in history.slips { slip.child_id != child }

  claim not history.missing(child, plan).is_empty()
}

pub proof fn dropping_voids_nothing(history: History, child: ChildId, before: Parts, after: Parts) {
  require every part: Part {
    if after.has(part) { before.has(part) }
  }

  claim if history.missing(child, before).is_empty() { history.missing(child, after).is_empty() }
  claim history.missing(child, after).without(history.missing(child, before)).is_empty()
}

// A guardian who signs for just what they're asked is never asked for more. They're only asked
// while nothing is refused.
pub proof fn signing_what_is_asked_clears(then: History, now: History, new: Slip, plan: Parts) {
  require now.slips == then.slips + [new] and now.withdrawals == then.withdrawals
  require now.past == then.past and now.spellings == then.spellings
  require now.refusals == then.refusals and then.refused(new.child_id, plan).is_empty()
  require every end in now.past.ends {
    now.past.steps.get(end) is some(step) and step.trip_id == new.trip_id
  }

  require new.signer_is_guardian and new.accepted.value == then.missing(new.child_id, plan)
  require every withdrawal in then.withdrawals { withdrawal.id < new.id }

  claim now.missing(new.child_id, plan).is_empty()

  prove every no: No {
    every part: Part {
      every end in now.past.ends {
        if no.stands_at(part, now.slips, now.spellings, now.past, end) {
          no.stands_at(part, then.slips, now.spellings, now.past, end)
        }
      }
    }
  } by {
    more_slips_only_answer(no, part, then.slips, now.slips, now.spellings, now.past, end)
  }
}

proof fn more_slips_only_answer(
  no: No,
  part: Part,
  fewer: [Slip],
  more: [Slip],
  spellings: Spellings,
  past: Past,
  at: Int,
) {
  require every slip in fewer { more.has(slip) }
  decreases max(at, 0)

  claim if no.stands_at(part, more, spellings, past, at) {
    no.stands_at(part, fewer, spellings, past, at)
  }

  if 0 <= at < past.steps.size {
    prove every source in past.steps[at].sources {
      if source < at and no.stands_at(part, more, spellings, past, source) {
        no.stands_at(part, fewer, spellings, past, source)
      }
    } by {
      if source < at {
        more_slips_only_answer(no, part, fewer, more, spellings, past, source)
      }
    }
  }
}

// The no has the part, in a spelling that it was recorded with or has gained. This doesn't call
// `has_named`, so that a mistake there would show.
spec fn History.is_about(self, no: No, part: Part) -> Bool {
  @spellings.reads_stored(no.parts, no.recorded_at, part)
    or @spellings.reads_stored(no.other_spellings, no.recorded_at, part)
    or any more in no.worked_out.also_names { @spellings.reads(more, no.recorded_at, part) }
}

// The slip's signer has since said no to `part`, by name or by withdrawing everything from a trip
// where they had accepted it, on any slip. This doesn't call the rules in consent.stet or
// everything.stet, so that a mistake there would show.
spec fn History.said_no_since(self, slip: Slip, part: Part) -> Bool {
  any later in @withdrawals {
    later.id > slip.id
      and later.child_id == slip.child_id
      and later.guardian_id == slip.guardian_id
      and ((later.kind == :named_withdrawal and @is_about(later, part))
        or (later.kind == :withdrawal_of_everything and any given in @slips {
          given.id < later.id
            and given.child_id == later.child_id
            and given.guardian_id == later.guardian_id
            and later.lineage.has(given.trip_id)
            and @accepts(given, part)
        }))
  }
}

// If each guardian's last word on a part was no, the child goes on no trip that has it.
pub proof fn no_means_no(history: History, child: ChildId, plan: Parts, part: Part) {
  require every slip in history.slips {
    if slip.child_id == child and slip.signer_is_guardian and history.accepts(slip, part) {
      history.said_no_since(slip, part)
    }
  }

  claim if plan.has(part) { history.missing(child, plan).has(part) }
}

// If each guardian who signed has since withdrawn everything, the child goes nowhere. That holds
// for any plan, so no edit or undo brings any of it back.
pub proof fn no_to_everything_means_no(history: History, child: ChildId, plan: parts.Plan) {
  require every slip in history.slips {
    if slip.child_id == child and slip.signer_is_guardian {
      any later in history.withdrawals {
        later.id > slip.id
          and later.child_id == child
          and later.guardian_id == slip.guardian_id
          and later.kind == :withdrawal_of_everything
          and later.lineage.has(slip.trip_id)
      }
    }
  }

  claim every part: Part { history.missing(child, plan).has(part) == plan.has(part) }
}

// A withdrawal gives no consent, and takes none from another guardian's slip or another child's.
pub proof fn withdrawing_only_takes_ones_own(
  then: History,
  now: History,
  new: No,
  at: Size,
  plan: Parts,
) {
  require now.slips == then.slips
  require now.spellings == then.spellings
  require now.past == then.past and now.refusals == then.refusals and at < now.slips.size
  require every withdrawal in then.withdrawals { now.withdrawals.has(withdrawal) }
  require every withdrawal in now.withdrawals {
    then.withdrawals.has(withdrawal) or withdrawal.is_from(new.child_id, new.guardian_id)
  }

  spec slip = now.slips[at]
  claim now.covered(plan)[at].without(then.covered(plan)[at]).is_empty()
  claim if slip.guardian_id != new.guardian_id or slip.child_id != new.child_id {
    then.covered(plan)[at].without(now.covered(plan)[at]).is_empty()
  }

  prove every part: Part {
    if now.gives(slip, part) { then.gives(slip, part) }
  }

  prove every part: Part {
    if then.gives(slip, part) and not slip.is_from(new.child_id, new.guardian_id) {
      now.gives(slip, part)
    }
  }
}

// ## Combining

// Since the paper with this `id`, the guardian hasn't accepted the part on any trip along `line`.
spec fn History.has_no_yes_along(self, topic: Topic, id: Int, line: [Size]) -> Bool {
  (child, guardian, part) = topic
  @past.has_line(line) and every slip in @slips {
    if slip.is_from(child, guardian) and slip.id > id and @accepts(slip, part) {
      every at in line { @past.steps[at].trip_id != slip.trip_id }
    }
  }
}

// If a withdrawal was made on the first trip of such a line, none of its guardian's slips covers a
// part that it names, whatever those trips were combined with.
pub proof fn combining_cancels_no_withdrawal(
  history: History,
  no: No,
  part: Part,
  line: [Size],
  plan: Parts,
) {
  require history.withdrawals.has(no)
    and no.kind == :named_withdrawal
    and history.is_about(no, part)
  require history.has_no_yes_along((no.child_id, no.guardian_id, part), no.id, line)
  require no.made_on.has(history.past.steps[line[0]].trip_id)

  claim every at, slip in history.slips {
    if slip.is_from(no.child_id, no.guardian_id) { not history.covered(plan)[at].has(part) }
  }

  // So the child lacks it, unless another guardian has accepted it.
  claim history.missing(no.child_id, plan).has(part)
    or not plan.has(part)
    or any slip in history.slips {
      slip.child_id == no.child_id
        and slip.guardian_id != no.guardian_id
        and history.accepts(slip, part)
    }

  stands_along(history, no, part, line, line.size - 1)
}

proof fn stands_along(history: History, no: No, part: Part, line: [Size], i: Int) {
  require history.has_no_yes_along((no.child_id, no.guardian_id, part), no.id, line)
  require 0 <= i < line.size

  spec first = history.past.steps[line[0]].trip_id

  require no.starts_on(first, history.past) or no.is_carried_onto(first, part)

  claim no.stands_at(part, history.slips, history.spellings, history.past, line[i])

  if i > 0 { stands_along(history, no, part, line, i - 1) }
}

// ## Refusing

// Until a guardian accepts what they refused, the child goes on no trip that has it, whatever
// anyone else signs and whatever it's combined with.
pub proof fn a_refusal_holds_the_child_back(
  history: History,
  no: No,
  part: Part,
  line: [Size],
  plan: Parts,
) {
  require history.refusals.has(no) and no.kind == :refusal and no.maker_is_guardian
  require history.is_about(no, part)
  require history.has_no_yes_along((no.child_id, no.guardian_id, part), no.id, line)

  // The line starts at the refusal's own trip, at one that it was carried onto or, if none starts
  // at its own, at one that it reached.
  spec first = history.past.steps[line[0]].trip_id

  require no.made_on.has(first)
    or no.is_carried_onto(first, part)
    or (no.reached.has(first)
      and every step in history.past.steps { not no.made_on.has(step.trip_id) })

  claim if plan.has(part) {
    history.missing(no.child_id, plan).has(part) and history.refused(no.child_id, plan).has(part)
  }

  claim every at, slip in history.slips {
    if slip.child_id == no.child_id { not history.covered(plan)[at].has(part) }
  }

  stands_along(history, no, part, line, line.size - 1)
}

// A part isn't refused once each current guardian who refused it has since accepted it on this
// trip.
pub proof fn accepting_ends_a_refusal(history: History, child: ChildId, plan: Parts, part: Part) {
  require history.past.ends.size == 1 and every no in history.refusals { no.kind == :refusal }
  require every no in history.refusals {
    if no.child_id == child and no.maker_is_guardian and no.has_named(part, history.spellings) {
      any yes in history.slips {
        yes.id > no.id
          and yes.is_from(child, no.guardian_id)
          and yes.trip_id == history.past.steps[history.past.ends[0]].trip_id
          and history.accepts(yes, part)
      }
    }
  }

  claim not history.refused(child, plan).has(part)
}

// No withdrawal ends a refusal, or brings one back.
pub proof fn withdrawing_changes_no_refusal(
  then: History,
  now: History,
  child: ChildId,
  plan: Parts,
) {
  require now.slips == then.slips and now.refusals == then.refusals and now.past == then.past
  require now.spellings == then.spellings

  claim every part: Part {
    now.refused(child, plan).has(part) == then.refused(child, plan).has(part)
  }
}

// ## Undoing

// The no is from before any of the trips that were made since `earlier`.
spec fn No.predates(self, past: Past, earlier: Past) -> Bool {
  every at in earlier.steps.size..past.steps.size {
    not @made_on.has(past.steps[at].trip_id)
      and not @lineage.has(past.steps[at].trip_id)
      and not @reached.has(past.steps[at].trip_id)
      and every carry in @worked_out.carried { not carry.onto.has(past.steps[at].trip_id) }
  }
}

// The withdrawal says no to a part of this slip, by name or by voiding one that had it.
spec fn History.is_no_to(self, withdrawal: No, slip: Slip, part: Part) -> Bool {
  slip.is_from(withdrawal.child_id, withdrawal.guardian_id)
    and @accepts(slip, part)
    and (withdrawal.has_named(part, @spellings)
      or everything.has_voided_a_yes(withdrawal, part, self))
}

// It's the earlier withdrawal. One of everything may have come to name other parts than this.
spec fn No.is_still(self, earlier: No, part: Part, spellings: Spellings) -> Bool {
  self == earlier
    or (@kind == :withdrawal_of_everything
      and No { ..self, worked_out: earlier.worked_out } == earlier
      and if @has_named(part, spellings) { earlier.has_named(part, spellings) })
}

// Whatever was signed in the meantime, going back to a plan asks again only for what was withdrawn
// or refused in the meantime.
pub proof fn undoing_revives(then: History, now: History, child: ChildId, plan: Parts, part: Part) {
  require now.past.goes_on_from(then.past) and now.spellings == then.spellings
  require every slip in then.slips { now.slips.has(slip) }

  // The earlier withdrawals are from before the new slips and trips.
  require every withdrawal in then.withdrawals {
    withdrawal.predates(now.past, then.past)
      and every slip in now.slips { then.slips.has(slip) or slip.id > withdrawal.id }
  }

  require every withdrawal in now.withdrawals {
    (any earlier in then.withdrawals { withdrawal.is_still(earlier, part, now.spellings) })
      or every slip in then.slips { not now.is_no_to(withdrawal, slip, part) }
  }

  // Any refusal of the part is an earlier one, from before the new trips.
  require every refusal in now.refusals {
    if refusal.child_id == child and refusal.has_named(part, now.spellings) {
      then.refusals.has(refusal) and refusal.predates(now.past, then.past)
    }
  }

  claim if now.missing(child, plan).has(part) { then.missing(child, plan).has(part) }

  spec end = now.past.steps.size - 1
  prove every no: No {
    if no.predates(now.past, then.past)
        and no.stands_at(part, now.slips, now.spellings, now.past, end) {
      no.stands_at(part, then.slips, now.spellings, then.past, then.past.steps.size - 1)
    }
  } by {
    more_slips_only_answer(no, part, then.slips, now.slips, now.spellings, now.past, end)
    stands_as_it_did(no, part, then.slips, now.spellings, then.past, now.past, end)
  }
}

// If nothing was recorded in the meantime, each child lacks exactly what they lacked before.
pub proof fn undoing_restores(
  then: History,
  now: History,
  child: ChildId,
  plan: Parts,
  part: Part,
) {
  require now.past.goes_on_from(then.past) and now.spellings == then.spellings
  require now.slips == then.slips
    and now.withdrawals == then.withdrawals
    and now.refusals == then.refusals
  require every refusal in then.refusals { refusal.predates(now.past, then.past) }
  require every withdrawal in then.withdrawals { withdrawal.predates(now.past, then.past) }
  require every at in then.past.steps.size..now.past.steps.size {
    every slip in now.slips { slip.trip_id != now.past.steps[at].trip_id }
  }

  claim now.missing(child, plan).has(part) == then.missing(child, plan).has(part)

  spec end = now.past.steps.size - 1
  prove every no: No {
    if no.predates(now.past, then.past) {
      no.stands_at(part, then.slips, now.spellings, now.past, end)
        == no.stands_at(part, then.slips, now.spellings, then.past, then.past.steps.size - 1)
    }
  } by {
    stands_as_it_did(no, part, then.slips, now.spellings, then.past, now.past, end)
  }
}

proof fn stands_as_it_did(
  no: No,
  part: Part,
  slips: [Slip],
  spellings: Spellings,
  then: Past,
  now: Past,
  at: Int,
) {
  require now.goes_on_from(then) and no.predates(now, then) and 0 <= at < now.steps.size
  decreases at

  spec before = min(at, then.steps.size - 1)
  spec is_unsigned = every new in then.steps.size..now.steps.size {
    every slip in slips { slip.trip_id != now.steps[new].trip_id }
  }

  claim if no.stands_at(part, slips, spellings, now, at) {
    no.stands_at(part, slips, spellings, then, before)
  }

  claim if (at == before or is_unsigned) and no.stands_at(part, slips, spellings, then, before) {
    no.stands_at(part, slips, spellings, now, at)
  }

  prove no.starts_on(now.steps[at].trip_id, now)
    == (at == before and no.starts_on(now.steps[at].trip_id, then))
  prove every source in now.steps[at].sources {
    if source < at {
      (if no.stands_at(part, slips, spellings, now, source) {
        no.stands_at(part, slips, spellings, then, min(source, then.steps.size - 1))
      })
        and if (source < then.steps.size or is_unsigned)
            and no.stands_at(part, slips, spellings, then, min(source, then.steps.size - 1)) {
              no.stands_at(part, slips, spellings, now, source)
            }
    }
  } by {
    if source < at {
      stands_as_it_did(no, part, slips, spellings, then, now, source)
    }
  }
}

// ## Correcting

// One more correction has been made, and nothing else has changed. So no refusal of either spelling
// has been carried over, since that's kept by spelling.
spec fn History.follows_by(self, then: History, new: Correction) -> Bool {
  @slips == then.slips
    and @withdrawals == then.withdrawals
    and @refusals == then.refusals
    and (every no in @withdrawals + @refusals {
      every carry in no.worked_out.carried {
        carry.part != new.old_part() and carry.part != new.new_part()
      }
    })
    and @past == then.past
    and @spellings.follows_by(then.spellings, new)
}

// Some withdrawal or refusal is about the part.
spec fn History.has_a_no_to(self, part: Part) -> Bool {
  (any no in @withdrawals { no.has_named(part, @spellings) })
    or (any no in @refusals { no.has_named(part, @spellings) })
    or (any no in @withdrawals { everything.has_voided_a_yes(no, part, self) })
}

// A child lacks nothing after a correction that they didn't lack before, in its old spelling. The
// exception is a new spelling that a guardian had already said no to.
pub proof fn correcting_asks_nobody_again(
  then: History,
  now: History,
  new: Correction,
  child: ChildId,
  plan: Parts,
  part: Part,
) {
  require now.follows_by(then, new) and plan.has(new.old_part())
  require new.new_part() == new.old_part() or not then.has_a_no_to(new.new_part())

  spec before = if part == new.new_part() { new.old_part() } else { part }
  claim if now.missing(child, plan.respelled(new.kind, new.from, new.to)).has(part) {
    then.missing(child, plan).has(before)
  }

  yeses_carry_over(then, before, now, part)
  prove if now.is_refused(child, part) { then.is_refused(child, before) }
  prove every slip in then.slips {
    if then.gives(slip, before) { now.gives(slip, part) }
  }
}

// What was missing or refused still is, in its new spelling, unless a slip had accepted that.
pub proof fn correcting_gives_no_consent(
  then: History,
  now: History,
  new: Correction,
  child: ChildId,
  plan: Parts,
  part: Part,
) {
  require now.follows_by(then, new) and plan.has(new.old_part())
  require new.new_part() == new.old_part()
    or every slip in then.slips { not then.accepts(slip, new.new_part()) }

  spec after = if part == new.old_part() { new.new_part() } else { part }
  spec corrected = plan.respelled(new.kind, new.from, new.to)

  require part == new.old_part() or part != new.new_part()

  claim if then.missing(child, plan).has(part) { now.missing(child, corrected).has(after) }
  claim if then.refused(child, plan).has(part) { now.refused(child, corrected).has(after) }

  yeses_carry_over(now, after, then, part)
  prove if then.is_refused(child, part) { now.is_refused(child, after) }
  prove every slip in then.slips {
    if now.gives(slip, after) { then.gives(slip, part) }
  }
}

spec fn No.is_carried_alike(self, one: Part, other: Part) -> Bool {
  one == other or every carry in @worked_out.carried { carry.part != one and carry.part != other }
}

// If each slip that says yes to `one` also does to `other`, a no to that has been answered too.
proof fn yeses_carry_over(first: History, one: Part, second: History, other: Part) {
  require first.slips == second.slips and first.past == second.past
  require every slip in first.slips {
    if first.accepts(slip, one) { second.accepts(slip, other) }
  }

  claim every no: No {
    every end in first.past.ends {
      if no.is_carried_alike(one, other)
          and no.stands_at(other, second.slips, second.spellings, second.past, end) {
        no.stands_at(one, first.slips, first.spellings, first.past, end)
      }
    }
  } by {
    if no.is_carried_alike(one, other) { yeses_carry_over_at(no, first, one, second, other, end) }
  }
}

proof fn yeses_carry_over_at(
  no: No,
  first: History,
  one: Part,
  second: History,
  other: Part,
  at: Int,
) {
  require first.slips == second.slips and first.past == second.past
  require every slip in first.slips {
    if first.accepts(slip, one) { second.accepts(slip, other) }
  }

  require no.is_carried_alike(one, other)
  decreases max(at, 0)

  claim if no.stands_at(other, second.slips, second.spellings, second.past, at) {
    no.stands_at(one, first.slips, first.spellings, first.past, at)
  }

  if 0 <= at < first.past.steps.size {
    prove every source in first.past.steps[at].sources {
      if source < at and no.stands_at(other, second.slips, second.spellings, second.past, source) {
        no.stands_at(one, first.slips, first.spellings, first.past, source)
      }
    } by {
      if source < at { yeses_carry_over_at(no, first, one, second, other, source) }
    }
  }
}
