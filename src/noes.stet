// A guardian's no, which is a withdrawal or a refusal.
part of consent

pub type NoKind = named_withdrawal | withdrawal_of_everything | refusal
pub NoKind is Row

// Only `worked_out` depends on the trip in question. The rest is as it was recorded, or as this
// build would have recorded it (older_builds.stet).
pub data No {
  id: Int,
  kind: NoKind,
  child_id: ChildId,
  guardian_id: AccountId,
  maker_is_guardian: Bool,  // as things now stand
  parts: StoredParts,       // none for a withdrawal of everything
  // The other spellings that its parts had then. It holds for those on any trip that it reaches.
  other_spellings: StoredParts,
  // The trip that it was sent to, or what that had become by then.
  made_on: List<TripId>,
  // `made_on`, and all their sources. A refusal has none, or it would hold for every half.
  lineage: List<TripId>,
  // The current trips that shared a past with it. A refusal leaves out any that had the child.
  reached: List<TripId>,
  recorded_by: AccountId,
  recorded_at: Moment,
  worked_out: WorkedOut = WorkedOut {},
}

pub No is Row { skip worked_out }

// What a no has come to since it was recorded, by way of other trips. None of it is stored.
pub data WorkedOut {
  // The spellings that it gained in outlasting.stet, and the parts of any slips for other trips
  // that it voided in everything.stet.
  also_names: List<Parts> = [],
  // Where a refusal was carried, in carrying.stet.
  carried: List<Carry> = [],
}

// The trips that a refusal of `part` was carried onto, when they resumed another.
pub data Carry { part: Part, onto: List<TripId> }

pub fn No.is_from(self, child: ChildId, guardian: AccountId) -> Bool {
  @child_id == child and @guardian_id == guardian
}

// It's a later word from the slip's signer, about the same child.
pub fn No.follows(self, slip: Slip) -> Bool {
  @child_id == slip.child_id and @guardian_id == slip.guardian_id and @id > slip.id
}

// ## Which parts it's about

spec fn No.has_named(self, part: Part, spellings: Spellings) -> Bool {
  spellings.reads_stored(@parts, @recorded_at, part)
    or spellings.reads_stored(@other_spellings, @recorded_at, part)
    or any more in @worked_out.also_names { spellings.reads(more, @recorded_at, part) }
}

fn No.names_any(self, wanted: [Earlier]) -> Bool {
  when = @recorded_at
  (@parts is some(named) and spelling.includes_any(named.value, when, wanted))
    or (@other_spellings is some(others) and spelling.includes_any(others.value, when, wanted))
    or @worked_out.also_names.any(more => spelling.includes_any(more, when, wanted))
}

// The parts of `plan` that it names, as the plan spells them.
fn No.named_among(self, plan: Parts, spellings: Spellings) -> Parts {
  claim every part: Part {
    result.has(part) == (plan.has(part) and @has_named(part, spellings))
  }

  when = @recorded_at
  var found = if @parts is some(named) {
    spellings.among(plan, named.value, when)
  } else {
    Parts {}
  }

  if @other_spellings is some(others) {
    found = found.with_all(spellings.among(plan, others.value, when))
  }

  for more in @worked_out.also_names {
    found = found.with_all(spellings.among(plan.without(found), more, when))
  }

  found
}

// Its parts, in each spelling that it was recorded with.
pub fn No.recorded_names(self) -> Parts {
  named = @parts?.value else Parts {}
  if @other_spellings is some(others) { named.with_all(others.value) } else { named }
}
