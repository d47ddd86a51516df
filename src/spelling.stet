// Corrected spellings. A paper is kept as it was written, and read with the corrections that hold
// for the trip in question.
import json { Json }
import sql { Row }
import ./access { AccountId }
import ./names { Name }
import ./parts { Kind, Part, Parts }

// A secretary's word that `from` was only a misspelling of `to`.
pub data Correction {
  kind: Kind,
  from: Name,
  to: Name,
  recorded_by: AccountId,
  recorded_at: Moment,
}

pub Correction is Json

pub Correction is Row {
  from as "from_name"
  to as "to_name"
}

pub fn Correction.old_part(self) -> Part { @kind.part(@from) }
pub fn Correction.new_part(self) -> Part { @kind.part(@to) }

// Each of these corrections follows on from those before it.
pub data Spellings { steps: List<Correction> = [] }

// ## The rule

// `written` has the part, or a spelling that has been corrected to it.
pub spec fn Spellings.reads(self, written: Parts, part: Part) -> Bool {
  reads_after(@steps, @steps.size, written, part)
}

spec fn reads_after(steps: [Correction], count: Int, written: Parts, part: Part) -> Bool {
  decreases max(count, 0)
  claim if written.has(part) { result }

  if not 0 < count <= steps.size { return written.has(part) }
  last = steps[count - 1]
  reads_after(steps, count - 1, written, part)
    or (last.new_part() == part and reads_after(steps, count - 1, written, last.old_part()))
}

// The part is one that `written` reads as, or has been corrected to one.
pub spec fn Spellings.relates(self, written: Parts, part: Part) -> Bool {
  @relates_from(0, written, part)
}

spec fn Spellings.relates_from(self, first: Int, written: Parts, part: Part) -> Bool {
  decreases max(@steps.size - first, 0)
  claim if @reads(written, part) { result }

  if not 0 <= first < @steps.size { return @reads(written, part) }
  step = @steps[first]
  @relates_from(first + 1, written, part)
    or (step.old_part() == part and @relates_from(first + 1, written, step.new_part()))
}

pub spec fn Spellings.are_others(self, written: Parts, others: Parts) -> Bool {
  every part: Part {
    others.has(part) == (@relates(written, part) and not written.has(part))
  }
}

// ## Applying it

// `written`, and then each spelling that it has been corrected to.
pub fn Spellings.with_later(self, written: Parts) -> Parts {
  claim every part: Part { result.has(part) == @reads(written, part) }

  if @steps.is_empty() { return written }
  var all = written, known = Set.of(written.list())
  for at, step in @steps {
    invariant every part: Part { known.has(part) == all.has(part) }
    invariant every part: Part { known.has(part) == reads_after(@steps, at, written, part) }

    if known.has(step.old_part()) and known.add(step.new_part()) {
      all.names(step.kind).push(step.to)
    }
  }

  all
}

// The parts of `plan` that `written` has, as the plan spells them.
pub fn Spellings.among(self, plan: Parts, written: Parts) -> Parts {
  claim every part: Part {
    result.has(part) == (plan.has(part) and @reads(written, part))
  }

  if @steps.is_empty() { return plan.shared_with(written) }  // This saves a copy.
  plan.shared_with(@with_later(written))
}

// The part, and each spelling that has been corrected to it.
pub fn Spellings.leading_to(self, part: Part) -> List<Part> {
  claim every written: Parts {
    @reads(written, part) == any spelling in result { written.has(spelling) }
  }

  var found = Set.of([part])
  for at, step in reverse @steps {
    invariant every written: Parts {
      @reads(written, part) == any spelling: Part {
        found.has(spelling) and reads_after(@steps, at, written, spelling)
      }
    }

    if found.has(step.new_part()) { found.add(step.old_part()) }
  }

  found.keys()
}

// The other spellings of the parts in `written`, both later and earlier.
pub fn Spellings.others(self, written: Parts) -> Parts {
  claim @are_others(written, result)

  if @steps.is_empty() { return Parts {} }
  var all = @with_later(written), known = Set.of(all.list())
  for at, step in reverse @steps {
    invariant every part: Part { known.has(part) == all.has(part) }
    invariant every part: Part { known.has(part) == @relates_from(at, written, part) }

    if known.has(step.new_part()) and known.add(step.old_part()) {
      all.names(step.kind).push(step.from)
    }
  }

  all.without(written)
}

// Each name that was corrected, or was corrected to.
pub fn Spellings.names(self) -> Parts {
  var all = Parts {}
  for step in @steps { all.names(step.kind).extend([step.from, step.to]) }
  all
}

// A withdrawal or a refusal is stored with the other spellings that its parts had, if they had any.
// It holds for those too, even on a trip that the corrections don't hold for.
pub type Others = json.AsText<Parts>?

pub fn as_stored(others: Parts) -> Others {
  if others.is_empty() { none } else { some(json.AsText(others)) }
}

pub spec fn Spellings.reads_no(self, named: Parts, others: Others, part: Part) -> Bool {
  @reads(named, part) or (others is some(more) and @reads(more.value, part))
}

pub fn includes_any(named: Parts, others: Others, wanted: [Part]) -> Bool {
  named.includes_any(wanted) or (others is some(more) and more.value.includes_any(wanted))
}

// ## What follows

// After one more correction, whatever had the old spelling has the new. Nothing else changes.
pub proof fn one_more(then: Spellings, now: Spellings, new: Correction) {
  require now.steps == then.steps + [new]

  claim every written: Parts {
    every part: Part {
      now.reads(written, part)
        == (then.reads(written, part)
          or (part == new.new_part() and then.reads(written, new.old_part())))
    }
  } by {
    later_steps_wait(then.steps, now.steps, then.steps.size, written, new.old_part())
  }
}

proof fn later_steps_wait(
  fewer: [Correction],
  more: [Correction],
  count: Int,
  written: Parts,
  part: Part,
) {
  require 0 <= count <= fewer.size <= more.size and every at in 0..count { fewer[at] == more[at] }
  decreases count

  claim reads_after(fewer, count, written, part) == reads_after(more, count, written, part)

  if count > 0 {
    later_steps_wait(fewer, more, count - 1, written, part)
    later_steps_wait(fewer, more, count - 1, written, fewer[count - 1].old_part())
  }
}

// If a no is about a part that a slip accepts, it's stored with the spelling that's on the slip. So
// it's about that spelling on any other trip, whichever corrections hold there.
pub proof fn a_no_has_the_slips_spelling(
  here: Spellings,
  elsewhere: Spellings,
  named: Parts,
  others: Parts,
  signed: Parts,
  part: Part,
) {
  require here.reads(named, part) and here.reads(signed, part) and here.are_others(named, others)

  claim any spelled: Part {
    signed.has(spelled) and elsewhere.reads_no(named, as_stored(others), spelled)
  }

  goes_back_to_the_slip(here, here.steps.size, named, signed, part)
}

proof fn goes_back_to_the_slip(
  here: Spellings,
  count: Int,
  named: Parts,
  signed: Parts,
  part: Part,
) {
  require 0 <= count <= here.steps.size
  require here.relates_from(count, named, part) and reads_after(here.steps, count, signed, part)
  decreases count

  claim any spelled: Part { signed.has(spelled) and here.relates(named, spelled) }

  if count > 0 {
    earlier = if reads_after(here.steps, count - 1, signed, part) {
      part
    } else {
      here.steps[count - 1].old_part()
    }

    goes_back_to_the_slip(here, count - 1, named, signed, earlier)
  }
}
