// Which slips still count. What guardians have said is kept as they said it, and compared afresh
// with the plan each time. No change to a trip touches it, which is why an undo revives consent.
part noes, standing, refused_parts, promises

import json { Json }
import sql { Row }
import ./access { AccountId, ChildId, TripId }
import ./everything
import ./parts { Part, Parts }
import ./past { Past }
import ./spelling { Correction, Earlier, Spellings, StoredParts }

// Papers of all kinds are numbered from one sequence, so the higher `id` is the later word.
pub data Slip {
  id: Int,
  trip_id: TripId,  // the one that it was signed for
  child_id: ChildId,
  guardian_id: AccountId,
  signer_is_guardian: Bool,  // as things now stand
  accepted: json.AsText<Parts>,
  recorded_by: AccountId,
  recorded_at: Moment,
}

pub Slip is Json, Row

fn Slip.is_from(self, child: ChildId, guardian: AccountId) -> Bool {
  @child_id == child and @guardian_id == guardian
}

// All that bears on one trip.
pub data History {
  slips: List<Slip>,
  withdrawals: List<No>,
  past: Past,
  refusals: List<No> = [],
  corrections: List<Correction> = [],
  spellings: Frozen<Spellings> = Frozen.of(Spellings {}),
}

// ## The rules

pub spec fn History.accepts(self, slip: Slip, part: Part) -> Bool {
  @spellings.reads(slip.accepted.value, slip.recorded_at, part)
}

// A withdrawal takes what it names from all of the guardian's earlier slips, even those that a
// combination brings in afterward.
spec fn No.takes_by_name(self, slip: Slip, part: Part, spellings: Spellings) -> Bool {
  slip.is_from(@child_id, @guardian_id) and @id > slip.id and @has_named(part, spellings)
}

// Since signing `slip`, its guardian has withdrawn everything from a trip where they had accepted
// `part`. That may be another trip than the slip's.
spec fn History.voided_since(self, slip: Slip, part: Part) -> Bool {
  any withdrawal in @withdrawals {
    slip.is_from(withdrawal.child_id, withdrawal.guardian_id)
      and withdrawal.id > slip.id
      and everything.has_voided_a_yes(withdrawal, part, self)
  }
}

// The slip's signer still gives their consent to `part` by it.
spec fn History.gives(self, slip: Slip, part: Part) -> Bool {
  slip.signer_is_guardian
    and @accepts(slip, part)
    and not @voided_since(slip, part)
    and not @any_stands(@withdrawals, (slip.child_id, slip.guardian_id, part))
    and every withdrawal in @withdrawals {
      not everything.has_voided(withdrawal, slip)
        and not withdrawal.takes_by_name(slip, part, @spellings)
    }
}

pub spec fn History.covers(self, slip: Slip, part: Part) -> Bool {
  @gives(slip, part) and not @is_refused(slip.child_id, part)
}

pub spec fn History.has_consent(self, child: ChildId, part: Part) -> Bool {
  any slip in @slips { slip.child_id == child and @covers(slip, part) }
}

pub spec fn History.clears(self, child: ChildId, plan: Parts) -> Bool {
  every part: Part {
    if plan.has(part) { @has_consent(child, part) }
  }
}

// `missing` has each part of the plan that the child lacks, once, and nothing else.
pub spec fn History.lacks_exactly(self, child: ChildId, plan: Parts, missing: Parts) -> Bool {
  missing.has_no_repeats() and every part: Part {
    missing.has(part) == (plan.has(part) and not @has_consent(child, part))
  }
}

pub spec fn History.has_taken_back(self, child: ChildId, guardian: AccountId, part: Part) -> Bool {
  (any slip in @slips { slip.is_from(child, guardian) and @accepts(slip, part) })
    and not any slip in @slips { slip.is_from(child, guardian) and @gives(slip, part) }
}

// ## Applying them

// What a guardian can say yes or no to.
pub type Topic = (ChildId, AccountId, Part)

// The id of each guardian's latest withdrawal of each part, for each child. Comparing every slip
// with every withdrawal instead would let one guardian's papers hold up a departure list.
data Withdrawn { latest: Map<Topic, Int> = Map(), standing: Set<Topic> = Set() }

fn Withdrawn.has_since(self, slip: Slip, part: Part) -> Bool {
  @latest.get((slip.child_id, slip.guardian_id, part)) is some(id) and id > slip.id
}

fn Withdrawn.bars(self, slip: Slip, part: Part) -> Bool {
  @has_since(slip, part) or @standing.has((slip.child_id, slip.guardian_id, part))
}

fn Withdrawn.add(edit self, withdrawal: No, taken: Parts) {
  claim every slip: Slip {
    every part: Part {
      @has_since(slip, part)
        == ((old self).has_since(slip, part) or (withdrawal.follows(slip) and taken.has(part)))
    }
  }

  claim every part: Part {
    if taken.has(part) {
      @latest.has((withdrawal.child_id, withdrawal.guardian_id, part))
    }
  }

  claim every topic: Topic {
    if (old @latest).has(topic) { @latest.has(topic) }
  }

  named = taken.list()
  for at, next in named {
    invariant every slip: Slip {
      every part: Part {
        @has_since(slip, part)
          == ((old self).has_since(slip, part)
            or (withdrawal.follows(slip) and named[..at].has(part)))
      }
    }

    key = (withdrawal.child_id, withdrawal.guardian_id, next)
    @latest[key] = max(@latest.get(key) else withdrawal.id, withdrawal.id)
  }
}

spec fn History.has_withdrawn(self, slip: Slip, part: Part) -> Bool {
  @voided_since(slip, part)
    or @any_stands(@withdrawals, (slip.child_id, slip.guardian_id, part))
    or (any withdrawal in @withdrawals { withdrawal.takes_by_name(slip, part, @spellings) })
}

// Adds what's named by just those of the withdrawals that can stand, or just the others.
fn Withdrawn.add_named(
  edit self,
  history: History,
  children: [ChildId],
  plan: Parts,
  can_stand: Bool,
) {
  claim every slip: Slip {
    every part: Part {
      if children.has(slip.child_id) and plan.has(part) {
        @has_since(slip, part)
          == ((old self).has_since(slip, part) or any no in history.withdrawals {
            no.can_stand() == can_stand and no.takes_by_name(slip, part, history.spellings)
          })
      }
    }
  }

  claim every no in history.withdrawals {
    every part: Part {
      if no.can_stand() == can_stand
          and children.has(no.child_id)
          and plan.has(part)
          and no.has_named(part, history.spellings) {
        @latest.has((no.child_id, no.guardian_id, part))
      }
    }
  }

  for no in history.withdrawals {
    if no.can_stand() == can_stand and children.has(no.child_id) {
      @add(no, no.named_among(plan, history.spellings))
    }
  }
}

// It's only for these children, and the parts of this plan.
fn History.withdrawn(self, children: [ChildId], plan: Parts) -> Withdrawn {
  claim every slip: Slip {
    every part: Part {
      if children.has(slip.child_id) and plan.has(part) {
        result.bars(slip, part) == @has_withdrawn(slip, part)
      }
    }
  }

  // Whether a no stands is slow to find, so it's only asked for the topics where one could.
  var withdrawn = Withdrawn {}
  withdrawn.add_named(self, children, plan, can_stand: true)
  withdrawn.standing =
    Set.of(withdrawn.latest.keys().filter(topic => @has_standing(@withdrawals, topic)))
  withdrawn.add_named(self, children, plan, can_stand: false)

  spec by_name = withdrawn
  for at, voided in @slips {
    invariant every slip: Slip {
      every part: Part {
        if children.has(slip.child_id) and plan.has(part) {
          withdrawn.has_since(slip, part)
            == (by_name.has_since(slip, part) or any done in @slips[..at] {
              @accepts(done, part) and any withdrawal in @withdrawals {
                withdrawal.follows(slip) and everything.has_voided(withdrawal, done)
              }
            })
        }
      }
    }

    if children.has(voided.child_id)
        and everything.last_to_void(voided, @withdrawals) is some(withdrawal) {
      withdrawn.add(withdrawal, @spellings.among(plan, voided.accepted.value, voided.recorded_at))
    }
  }

  withdrawn
}

fn Withdrawn.left_of(self, slip: Slip, plan: Parts, spellings: Spellings) -> Parts {
  claim every part: Part {
    result.has(part)
      == (plan.has(part)
        and slip.signer_is_guardian
        and spellings.reads(slip.accepted.value, slip.recorded_at, part)
        and not @bars(slip, part))
  }

  if not slip.signer_is_guardian { return Parts {} }
  spellings.among(plan, slip.accepted.value, slip.recorded_at).filter(part => not @bars(slip, part))
}

// For each slip in turn, the parts of `plan` that it still counts for.
pub fn History.covered(self, plan: Parts) -> List<Parts> {
  claim result.size == @slips.size
  claim every at, slip in @slips {
    result[at].has_no_repeats() and every part: Part {
      result[at].has(part) == (plan.has(part) and @covers(slip, part))
    }
  }

  children = @slips.map(slip => slip.child_id)
  (withdrawn, refused) = (@withdrawn(children, plan), @refused_for_each(children, plan))
  @slips.map(slip => {
    barred = refused.get(slip.child_id) else panic("it has each slip's child")
    withdrawn.left_of(slip, plan, @spellings).without(barred).distinct()
  })
}

// What a child still needs consent for. They're cleared if it's empty.
pub fn History.missing(self, child: ChildId, plan: Parts) -> Parts {
  claim @lacks_exactly(child, plan, result)

  (withdrawn, refused) = (@withdrawn([child], plan), @refused(child, plan))
  var left = plan
  for at, slip in @slips {
    invariant every part: Part {
      left.has(part)
        == (plan.has(part)
          and every done in @slips[..at] { not (done.child_id == child and @covers(done, part)) })
    }

    if slip.child_id == child {
      left = left.without(withdrawn.left_of(slip, left.without(refused), @spellings))
    }
  }

  left.distinct()
}

// Those of `parts` that the guardian once accepted for the child, but has withdrawn and not given
// again.
pub fn History.taken_back(self, child: ChildId, guardian: AccountId, parts: Parts) -> Parts {
  claim every part: Part {
    result.has(part) == (parts.has(part) and @has_taken_back(child, guardian, part))
  }

  withdrawn = @withdrawn([child], parts)
  var never_given = parts, not_given_now = parts
  for at, slip in @slips {
    invariant every part: Part {
      never_given.has(part)
        == (parts.has(part) and every done in @slips[..at] {
          not (done.is_from(child, guardian) and @accepts(done, part))
        })
    }

    invariant every part: Part {
      not_given_now.has(part)
        == (parts.has(part) and every done in @slips[..at] {
          not (done.is_from(child, guardian) and @gives(done, part))
        })
    }

    if not slip.is_from(child, guardian) { continue }
    never_given = never_given.without(@spellings.with_later(slip.accepted.value, slip.recorded_at))
    not_given_now = not_given_now.without(withdrawn.left_of(slip, not_given_now, @spellings))
  }

  not_given_now.without(never_given).distinct()
}
