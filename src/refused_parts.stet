// Which parts are refused. A refusal stands as a withdrawal does, but against everyone's slips.
part of consent

// ## The rule

pub spec fn History.still_refuses(self, child: ChildId, guardian: AccountId, part: Part) -> Bool {
  @any_stands(@refusals, (child, guardian, part))
}

pub spec fn History.is_refused(self, child: ChildId, part: Part) -> Bool {
  any refusal in @refusals { refusal.child_id == child and @upholds(refusal, part) }
}

// `refused` has each part of the plan that's refused for the child, once, and nothing else.
pub spec fn History.refuses_exactly(self, child: ChildId, plan: Parts, refused: Parts) -> Bool {
  refused.has_no_repeats() and every part: Part {
    refused.has(part) == (plan.has(part) and @is_refused(child, part))
  }
}

// ## Applying it

// The parts of `plan` that any of the child's guardians refuses.
pub fn History.refused(self, child: ChildId, plan: Parts) -> Parts {
  claim @refuses_exactly(child, plan, result)

  var makers = List<AccountId>()
  for refusal in @refusals {
    if refusal.child_id == child { makers.push_unique(refusal.guardian_id) }
  }

  if makers.is_empty() { return Parts {} }
  prove every refusal in @refusals {
    if refusal.child_id == child { makers.has(refusal.guardian_id) }
  }

  prove every part: Part {
    @is_refused(child, part) == any maker in makers { @still_refuses(child, maker, part) }
  }

  found = plan.filter(part => makers.any(maker => @has_standing(@refusals, (child, maker, part))))
  prove every part: Part {
    found.has(part) == (plan.has(part) and @is_refused(child, part))
  }

  found.distinct()
}

fn History.refused_for_each(self, children: [ChildId], plan: Parts) -> Map<ChildId, Parts> {
  claim every child in children {
    result.get(child) is some(refused) and @refuses_exactly(child, plan, refused)
  }

  var found = Map<ChildId, Parts>()
  for child in children {
    invariant every known, refused in found { @refuses_exactly(known, plan, refused) }

    if not found.has(child) { found[child] = @refused(child, plan) }
  }

  found
}

// Those of `parts` that the guardian has withdrawn or refused, and hasn't since accepted.
pub fn History.declined(self, child: ChildId, guardian: AccountId, parts: Parts) -> Parts {
  claim every part: Part {
    result.has(part)
      == (parts.has(part)
        and (@has_taken_back(child, guardian, part) or @still_refuses(child, guardian, part)))
  }

  withdrawn = @taken_back(child, guardian, parts)
  parts.distinct().filter(part => {
    withdrawn.includes(part) or @has_standing(@refusals, (child, guardian, part))
  })
}
