// Which parts are refused. A refusal stands as a withdrawal does, but against everyone's slips.
part of consent

fn Refusal.as_no(self) -> No {
  No {
    id: @id,
    child_id: @child_id,
    guardian_id: @guardian_id,
    made_on: [@trip_id],
    lineage: [],  // It doesn't hold for earlier trips, or it would for all of their halves.
    reached: @reached,
  }
}

// ## The rule

pub spec fn History.still_refuses(self, child: ChildId, guardian: AccountId, part: Part) -> Bool {
  any refusal in @refusals {
    refusal.child_id == child
      and refusal.guardian_id == guardian
      and refusal.maker_is_guardian
      and refusal.parts.value.has(part)
      and any end in @past.ends { refusal.as_no().stands_at(part, @slips, @past, end) }
  }
}

pub spec fn History.is_refused(self, child: ChildId, part: Part) -> Bool {
  any refusal in @refusals { @still_refuses(child, refusal.guardian_id, part) }
}

// `refused` has each part of the plan that's refused for the child, once, and nothing else.
pub spec fn History.refuses_exactly(self, child: ChildId, plan: Parts, refused: Parts) -> Bool {
  refused.has_no_repeats() and every part: Part {
    refused.has(part) == (plan.has(part) and @is_refused(child, part))
  }
}

// ## Applying it

fn History.has_standing_refusal(self, topic: Topic) -> Bool {
  (child, guardian, part) = topic
  yeses = @yeses(topic)
  @refusals.any(refusal => {
    refusal.child_id == child
      and refusal.guardian_id == guardian
      and refusal.maker_is_guardian
      and refusal.parts.value.includes(part)
      and @stands(refusal.as_no(), part, yeses)
  })
}

// It's only for these children, and the parts of this plan.
fn History.vetoes(self, children: [ChildId], plan: Parts) -> Set<(ChildId, Part)> {
  var vetoes = Set<(ChildId, Part)>()
  makers = Set.of(@refusals.map(refusal => (refusal.child_id, refusal.guardian_id)))
  for (child, guardian) in makers.keys() {
    if not children.has(child) { continue }
    for part in plan.list() {
      if @has_standing_refusal((child, guardian, part)) { vetoes.add((child, part)) }
    }
  }

  vetoes
}

// The parts of `plan` that any of the child's guardians refuses.
pub fn History.refused(self, child: ChildId, plan: Parts) -> Parts {
  vetoes = @vetoes([child], plan)
  if vetoes.is_empty() { return Parts {} }
  plan.filter(part => vetoes.has((child, part))).distinct()
}

// Those of `parts` that the guardian has withdrawn or refused, and hasn't since accepted.
pub fn History.declined(self, child: ChildId, guardian: AccountId, parts: Parts) -> Parts {
  withdrawn = @taken_back(child, guardian, parts)
  parts.distinct().filter(part => {
    withdrawn.includes(part) or @has_standing_refusal((child, guardian, part))
  })
}
