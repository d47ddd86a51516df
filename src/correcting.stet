// Harm that a correction never does, worded from a family's side.
part of consent

// One more correction has been made, and nothing else has changed. So no refusal of either spelling
// has been carried over, since that's kept by spelling.
spec fn History.follows_by(self, then: History, new: Correction) -> Bool {
  @slips == then.slips
    and @withdrawals == then.withdrawals
    and @refusals == then.refusals
    and (every no in @withdrawals + @refusals {
      every carry in no.worked_out.carried {
        carry.part != new.old_part() and carry.part != new.new_part()
      }
    })
    and @past == then.past
    and @spellings.follows_by(then.spellings, new)
}

// Some withdrawal or refusal is about the part.
spec fn History.has_a_no_to(self, part: Part) -> Bool {
  (any no in @withdrawals { no.has_named(part, @spellings) })
    or (any no in @refusals { no.has_named(part, @spellings) })
    or (any no in @withdrawals { everything.has_voided_a_yes(no, part, self) })
}

// A child lacks nothing after a correction that they didn't lack before, in its old spelling. The
// exception is a new spelling that a guardian had already said no to.
pub proof fn correcting_asks_nobody_again(
  then: History,
  now: History,
  new: Correction,
  child: ChildId,
  plan: Parts,
  part: Part,
) {
  require now.follows_by(then, new) and plan.has(new.old_part())
  require new.new_part() == new.old_part() or not then.has_a_no_to(new.new_part())

  spec before = if part == new.new_part() { new.old_part() } else { part }
  claim if now.missing(child, plan.respelled(new.kind, new.from, new.to)).has(part) {
    then.missing(child, plan).has(before)
  }

  yeses_carry_over(then, before, now, part)
  prove if now.is_refused(child, part) { then.is_refused(child, before) }
  prove every slip in then.slips {
    if then.gives(slip, before) { now.gives(slip, part) }
  }
}

// What was missing or refused still is, in its new spelling, unless a slip had accepted that.
pub proof fn correcting_gives_no_consent(
  then: History,
  now: History,
  new: Correction,
  child: ChildId,
  plan: Parts,
  part: Part,
) {
  require now.follows_by(then, new) and plan.has(new.old_part())
  require new.new_part() == new.old_part()
    or every slip in then.slips { not then.accepts(slip, new.new_part()) }

  spec after = if part == new.old_part() { new.new_part() } else { part }
  spec corrected = plan.respelled(new.kind, new.from, new.to)

  require part == new.old_part() or part != new.new_part()

  claim if then.missing(child, plan).has(part) { now.missing(child, corrected).has(after) }
  claim if then.refused(child, plan).has(part) { now.refused(child, corrected).has(after) }

  yeses_carry_over(now, after, then, part)
  prove if then.is_refused(child, part) { now.is_refused(child, after) }
  prove every slip in then.slips {
    if now.gives(slip, after) { then.gives(slip, part) }
  }
}

spec fn No.is_carried_alike(self, one: Part, other: Part) -> Bool {
  one == other or every carry in @worked_out.carried { carry.part != one and carry.part != other }
}

// If each slip that says yes to `one` also does to `other`, a no to that has been answered too.
proof fn yeses_carry_over(first: History, one: Part, second: History, other: Part) {
  require first.slips == second.slips and first.past == second.past
  require every slip in first.slips {
    if first.accepts(slip, one) { second.accepts(slip, other) }
  }

  claim every no: No {
    every end in first.past.ends {
      if no.is_carried_alike(one, other)
          and no.stands_at(other, second.slips, second.spellings, second.past, end) {
        no.stands_at(one, first.slips, first.spellings, first.past, end)
      }
    }
  } by {
    if no.is_carried_alike(one, other) { yeses_carry_over_at(no, first, one, second, other, end) }
  }
}

proof fn yeses_carry_over_at(
  no: No,
  first: History,
  one: Part,
  second: History,
  other: Part,
  at: Int,
) {
  require first.slips == second.slips and first.past == second.past
  require every slip in first.slips {
    if first.accepts(slip, one) { second.accepts(slip, other) }
  }

  require no.is_carried_alike(one, other)
  decreases max(at, 0)

  claim if no.stands_at(other, second.slips, second.spellings, second.past, at) {
    no.stands_at(one, first.slips, first.spellings, first.past, at)
  }

  if 0 <= at < first.past.steps.size {
    prove every source in first.past.steps[at].sources {
      if source < at and no.stands_at(other, second.slips, second.spellings, second.past, source) {
        no.stands_at(one, first.slips, first.spellings, first.past, source)
      }
    } by {
      if source < at { yeses_carry_over_at(no, first, one, second, other, source) }
    }
  }
}
