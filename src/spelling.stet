// Corrected spellings. A paper is kept as it was written, and read with the corrections that hold
// for the trip in question.
import json { Json }
import sql { Row }
import ./access { AccountId }
import ./names { Name }
import ./parts { Kind, Part, Parts }

// A secretary's word that `from` was only a misspelling of `to`.
pub data Correction {
  kind: Kind,
  from: Name,
  to: Name,
  recorded_by: AccountId,
  recorded_at: Moment,
}

pub Correction is Json

pub Correction is Row {
  from as "from_name"
  to as "to_name"
}

fn Correction.old_part(self) -> Part { @kind.part(@from) }
fn Correction.new_part(self) -> Part { @kind.part(@to) }

// Each of these corrections follows on from those before it.
pub data Spellings { steps: List<Correction> = [] }

// ## The rule

// `written` has the part, or a spelling that has been corrected to it.
pub spec fn Spellings.reads(self, written: Parts, part: Part) -> Bool {
  reads_after(@steps, @steps.size, written, part)
}

spec fn reads_after(steps: [Correction], count: Int, written: Parts, part: Part) -> Bool {
  decreases max(count, 0)
  claim if written.has(part) { result }

  if not 0 < count <= steps.size { return written.has(part) }
  last = steps[count - 1]
  reads_after(steps, count - 1, written, part)
    or (last.new_part() == part and reads_after(steps, count - 1, written, last.old_part()))
}

// ## Applying it

// `written`, and then each spelling that it has been corrected to.
pub fn Spellings.with_later(self, written: Parts) -> Parts {
  claim every part: Part { result.has(part) == @reads(written, part) }

  if @steps.is_empty() { return written }
  var all = written, known = Set.of(written.list())
  for step in @steps {
    if known.has(step.old_part()) and known.add(step.new_part()) {
      all.names(step.kind).push(step.to)
    }
  }

  all
}

// The parts of `plan` that `written` has, as the plan spells them.
pub fn Spellings.among(self, plan: Parts, written: Parts) -> Parts {
  claim every part: Part {
    result.has(part) == (plan.has(part) and @reads(written, part))
  }

  if @steps.is_empty() { return plan.shared_with(written) }  // This saves a copy.
  plan.shared_with(@with_later(written))
}

// The part, and each spelling that has been corrected to it.
pub fn Spellings.leading_to(self, part: Part) -> List<Part> {
  claim every written: Parts {
    @reads(written, part) == any spelling in result { written.has(spelling) }
  }

  var found = Set.of([part])
  for step in reverse @steps {
    if found.has(step.new_part()) { found.add(step.old_part()) }
  }

  found.keys()
}
