// Corrected spellings. A paper is kept as it was written, and read with the corrections that hold
// for the trip in question.
import json { Json }
import sql { Row }
import ./access { AccountId }
import ./names { Name }
import ./parts { Kind, Part, Parts }

// A secretary's word that `from` was only a misspelling of `to`.
pub data Correction {
  kind: Kind,
  from: Name,
  to: Name,
  recorded_by: AccountId,
  recorded_at: Moment,
}

pub Correction is Json

pub Correction is Row {
  from as "from_name"
  to as "to_name"
}

pub fn Correction.old_part(self) -> Part { @kind.part(@from) }
pub fn Correction.new_part(self) -> Part { @kind.part(@to) }

// A name that was corrected, and each that it became, directly or by further corrections.
pub data Respelling { kind: Kind, from: Name, later: List<Name> }

fn Respelling.old_part(self) -> Part { @kind.part(@from) }

pub data Spellings { respellings: List<Respelling> = [] }

// ## The rule

spec fn Respelling.gives(self, part: Part) -> Bool {
  any name in @later { @kind.part(name) == part }
}

// `written` has the part, or a spelling that has been corrected to it.
pub spec fn Spellings.reads(self, written: Parts, part: Part) -> Bool {
  written.has(part) or any one in @respellings { written.has(one.old_part()) and one.gives(part) }
}

// The part is one that `written` reads as, or has been corrected to one.
pub spec fn Spellings.relates(self, written: Parts, part: Part) -> Bool {
  @reads(written, part) or any one in @respellings {
    one.old_part() == part and any name in one.later { @reads(written, one.kind.part(name)) }
  }
}

pub spec fn Spellings.are_others(self, written: Parts, others: Parts) -> Bool {
  every part: Part {
    others.has(part) == (@relates(written, part) and not written.has(part))
  }
}

// ## Applying it

// `written`, and then each spelling that it has been corrected to.
pub fn Spellings.with_later(self, written: Parts) -> Parts {
  claim every part: Part { result.has(part) == @reads(written, part) }

  if @respellings.is_empty() { return written }
  given = Set.of(written.list())
  var all = written, added = Set<Part>()
  for one in @respellings {
    if not given.has(one.old_part()) { continue }
    for name in one.later {
      part = one.kind.part(name)
      if not given.has(part) and added.add(part) { all.names(one.kind).push(name) }
    }
  }

  all
}

// The parts of `plan` that `written` has, as the plan spells them.
pub fn Spellings.among(self, plan: Parts, written: Parts) -> Parts {
  claim every part: Part {
    result.has(part) == (plan.has(part) and @reads(written, part))
  }

  if @respellings.is_empty() { return plan.shared_with(written) }  // This saves a copy.
  plan.shared_with(@with_later(written))
}

// The part, and each spelling that has been corrected to it.
pub fn Spellings.leading_to(self, part: Part) -> List<Part> {
  claim every written: Parts {
    @reads(written, part) == any spelling in result { written.has(spelling) }
  }

  var found = Set.of([part])
  for one in @respellings {
    if one.later.any(name => one.kind.part(name) == part) { found.add(one.old_part()) }
  }

  found.keys()
}

// The other spellings of the parts in `written`, both later and earlier.
pub fn Spellings.others(self, written: Parts) -> Parts {
  claim @are_others(written, result)

  if @respellings.is_empty() { return Parts {} }
  var all = @with_later(written), added = Set<Part>()
  later = Set.of(all.list())
  for one in @respellings {
    if not later.has(one.old_part())
        and one.later.any(name => later.has(one.kind.part(name)))
        and added.add(one.old_part()) {
      all.names(one.kind).push(one.from)
    }
  }

  all.without(written)
}

// Each name that was corrected, or was corrected to.
pub fn Spellings.names(self) -> Parts {
  var all = Parts {}, added = Set<Part>()
  for one in @respellings {
    for name in [one.from] + one.later {
      if added.add(one.kind.part(name)) { all.names(one.kind).push(name) }
    }
  }

  all
}

// A withdrawal or a refusal is stored with the other spellings that its parts had, if they had any.
// It holds for those too, even on a trip that the corrections don't hold for.
pub type Others = json.AsText<Parts>?

pub fn as_stored(others: Parts) -> Others {
  if others.is_empty() { none } else { some(json.AsText(others)) }
}

pub spec fn Spellings.reads_no(self, named: Parts, others: Others, part: Part) -> Bool {
  @reads(named, part) or (others is some(more) and @reads(more.value, part))
}

pub fn includes_any(named: Parts, others: Others, wanted: [Part]) -> Bool {
  named.includes_any(wanted) or (others is some(more) and more.value.includes_any(wanted))
}

// ## What follows

// After one more correction, whatever had the old spelling has the new. Nothing else changes.
pub spec fn Spellings.follows_by(self, then: Spellings, new: Correction) -> Bool {
  every written: Parts {
    every part: Part {
      @reads(written, part)
        == (then.reads(written, part)
          or (part == new.new_part() and then.reads(written, new.old_part())))
    }
  }
}

// If a no is about a part that a slip accepts, it's stored with the spelling that's on the slip. So
// it's about that spelling on any other trip, whichever corrections hold there.
pub proof fn a_no_has_the_slips_spelling(
  here: Spellings,
  elsewhere: Spellings,
  named: Parts,
  others: Parts,
  signed: Parts,
  part: Part,
) {
  require here.reads(named, part) and here.reads(signed, part) and here.are_others(named, others)

  claim any spelled: Part {
    signed.has(spelled) and elsewhere.reads_no(named, as_stored(others), spelled)
  }
}
