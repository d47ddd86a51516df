// Corrected spellings. A paper is kept as it was written, and read with the corrections that hold
// for the trip in question.
import json { Json }
import sql { Row }
import ./access { AccountId }
import ./names { Name }
import ./parts { Kind, Part, Parts }

// A secretary's word that `from` was only a misspelling of `to`.
pub data Correction {
  kind: Kind,
  from: Name,
  to: Name,
  recorded_by: AccountId,
  recorded_at: Moment,
}

pub Correction is Json

pub Correction is Row {
  from as "from_name"
  to as "to_name"
}

pub fn Correction.old_part(self) -> Part { @kind.part(@from) }
pub fn Correction.new_part(self) -> Part { @kind.part(@to) }

// The time between a correction and its reversal.
pub data Period { start: Moment, end: Moment }

// When a paper was recorded. It's none for one that's being recorded now, after every reversal.
pub type When = Moment?

// With no period, it's any time.
pub fn is_within(when: When, period: Period?) -> Bool {
  Period { start, end } = period else return true
  when is some(moment) and start <= moment <= end
}

pub fn overlap(one: Period?, other: Period?) -> Period? {
  (first, second) = (one else return other, other else return one)
  Period { start: max(first.start, second.start), end: min(first.end, second.end) }
}

// A spelling, which only goes for the papers of its `period` if it has one.
pub data Later { name: Name, period: Period? }
pub data Earlier { part: Part, period: Period? }

// A name that was corrected, and each that it became, directly or by further corrections.
pub data Respelling { kind: Kind, from: Name, later: List<Later> }

fn Respelling.old_part(self) -> Part { @kind.part(@from) }

pub data Spellings { respellings: List<Respelling> = [] }

// ## The rule

spec fn Respelling.gives(self, when: When, part: Part) -> Bool {
  any next in @later {
    is_within(when, next.period) and @kind.part(next.name) == part
  }
}

// `written` has the part, or a spelling that has been corrected to it.
pub spec fn Spellings.reads(self, written: Parts, when: When, part: Part) -> Bool {
  opaque

  claim if written.has(part) { result }

  written.has(part)
    or any one in @respellings { written.has(one.old_part()) and one.gives(when, part) }
}

// The part is one that `written` reads as, or has been corrected to one.
pub spec fn Spellings.relates(self, written: Parts, when: When, part: Part) -> Bool {
  @reads(written, when, part) or any one in @respellings {
    one.old_part() == part and any next in one.later {
      is_within(when, next.period) and @reads(written, when, one.kind.part(next.name))
    }
  }
}

pub spec fn Spellings.are_others(self, written: Parts, when: When, others: Parts) -> Bool {
  every part: Part {
    others.has(part) == (@relates(written, when, part) and not written.has(part))
  }
}

// ## Applying it

// `written`, and then each spelling that it has been corrected to.
pub fn Spellings.with_later(self, written: Parts, when: When) -> Parts {
  claim every part: Part { result.has(part) == @reads(written, when, part) }

  if @respellings.is_empty() { return written }
  given = Set.of(written.list())
  var all = written, added = Set<Part>()
  for at, one in @respellings {
    invariant every part: Part { all.has(part) == (written.has(part) or added.has(part)) }
    invariant every part: Part {
      all.has(part)
        == (written.has(part) or any done in @respellings[..at] {
          written.has(done.old_part()) and done.gives(when, part)
        })
    }

    if not given.has(one.old_part()) { continue }
    spec before = all
    for i, next in one.later {
      invariant every part: Part { all.has(part) == (written.has(part) or added.has(part)) }
      invariant every part: Part {
        all.has(part)
          == (before.has(part) or any done in one.later[..i] {
            is_within(when, done.period) and one.kind.part(done.name) == part
          })
      }

      part = one.kind.part(next.name)
      if is_within(when, next.period) and not given.has(part) and added.add(part) {
        all.names(one.kind).push(next.name)
      }
    }
  }

  all
}

// The parts of `plan` that `written` has, as the plan spells them.
pub fn Spellings.among(self, plan: Parts, written: Parts, when: When) -> Parts {
  claim every part: Part {
    result.has(part) == (plan.has(part) and @reads(written, when, part))
  }

  if @respellings.is_empty() { return plan.shared_with(written) }  // This saves a copy.
  plan.shared_with(@with_later(written, when))
}

// The part, and each spelling that has been corrected to it.
pub fn Spellings.leading_to(self, part: Part) -> List<Earlier> {
  claim every written: Parts {
    every when: When {
      @reads(written, when, part) == has_any(written, when, result)
    }
  }

  var found = Set.of([Earlier { part, period: none }])
  for at, one in @respellings {
    invariant every spelled: Earlier {
      found.has(spelled)
        == (spelled == Earlier { part, period: none }
          or any done in @respellings[..at] { done.leads_to(done.later.size, part, spelled) })
    }

    spec before = found
    for i, next in one.later {
      invariant every spelled: Earlier {
        found.has(spelled) == (before.has(spelled) or one.leads_to(i, part, spelled))
      }

      if one.kind.part(next.name) == part {
        found.add(Earlier { part: one.old_part(), period: next.period })
      }
    }
  }

  prove found.has(Earlier { part, period: none })
  prove every one in @respellings {
    every next in one.later {
      if one.kind.part(next.name) == part {
        found.has(Earlier { part: one.old_part(), period: next.period })
      }
    }
  }

  found.keys()
}

spec fn Respelling.leads_to(self, count: Int, part: Part, spelled: Earlier) -> Bool {
  spelled.part == @old_part() and any i, next in @later {
    i < count and @kind.part(next.name) == part and next.period == spelled.period
  }
}

pub spec fn has_any(written: Parts, when: When, wanted: [Earlier]) -> Bool {
  any spelled in wanted {
    is_within(when, spelled.period) and written.has(spelled.part)
  }
}

pub fn includes_any(written: Parts, when: When, wanted: [Earlier]) -> Bool {
  claim result == has_any(written, when, wanted)

  wanted.any(spelled => is_within(when, spelled.period) and written.includes(spelled.part))
}

// The other spellings of the parts in `written`, both later and earlier.
pub fn Spellings.others(self, written: Parts, when: When) -> Parts {
  claim @are_others(written, when, result)

  if @respellings.is_empty() { return Parts {} }
  var all = @with_later(written, when), added = Set<Part>()
  later = Set.of(all.list())
  prove every part: Part { later.has(part) == @reads(written, when, part) }
  for at, one in @respellings {
    invariant every part: Part { all.has(part) == (later.has(part) or added.has(part)) }
    invariant every part: Part {
      all.has(part)
        == (later.has(part) or any done in @respellings[..at] {
          done.old_part() == part and any next in done.later {
            is_within(when, next.period) and later.has(done.kind.part(next.name))
          }
        })
    }

    if not later.has(one.old_part())
        and one.later.any(
          next => is_within(when, next.period) and later.has(one.kind.part(next.name))
        )
        and added.add(one.old_part()) {
      all.names(one.kind).push(one.from)
    }
  }

  all.without(written)
}

// Papers that are in the same periods are read alike.
pub fn Spellings.periods(self) -> List<Period> {
  Set.of(@respellings.flat_map(one => one.later.filter_map(next => next.period))).keys()
}

// Each name that was corrected, or was corrected to.
pub fn Spellings.names(self) -> Parts {
  var all = Parts {}, added = Set<Part>()
  for one in @respellings {
    for name in [one.from] + one.later.map(next => next.name) {
      if added.add(one.kind.part(name)) { all.names(one.kind).push(name) }
    }
  }

  all
}

// ## Stored parts

// A no is stored with its parts, and with their other spellings. Either column may be null.
pub type StoredParts = json.AsText<Parts>?

pub fn as_stored(parts: Parts) -> StoredParts {
  if parts.is_empty() { none } else { some(json.AsText(parts)) }
}

pub spec fn Spellings.reads_stored(self, stored: StoredParts, when: When, part: Part) -> Bool {
  stored is some(written) and @reads(written.value, when, part)
}

// ## What follows

// After one more correction that takes none back, whatever had the old spelling has the new.
// Nothing else changes.
pub spec fn Spellings.follows_by(self, then: Spellings, new: Correction) -> Bool {
  every written: Parts {
    every when: When {
      every part: Part {
        @reads(written, when, part)
          == (then.reads(written, when, part)
            or (part == new.new_part() and then.reads(written, when, new.old_part())))
      }
    }
  }
}

// If a new no is about a part that a slip accepts, it's stored with the spelling that's on the
// slip. So it's about that spelling on any other trip, whichever corrections hold there. That
// leaves out a slip that only accepts the part by a reversal.
pub proof fn a_no_has_the_slips_spelling(
  here: Spellings,
  elsewhere: Spellings,
  named: Parts,
  others: Parts,
  when: When,
  signed: Parts,
  part: Part,
) {
  require here.reads(named, none, part) and here.reads(signed, none, part)
  require here.are_others(named, none, others)

  claim any spelled: Part {
    signed.has(spelled)
      and (elsewhere.reads(named, when, spelled)
        or elsewhere.reads_stored(as_stored(others), when, spelled))
  }
}
