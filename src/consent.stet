// Which slips still count. What guardians have said is kept as they said it, and compared afresh
// with the plan each time. No change to a trip touches it, which is why an undo revives consent.
part noes, standing, refusing, promises, correcting

import json { Json }
import sql { Row }
import ./access { AccountId, ChildId, TripId }
import ./parts { Part, Parts }
import ./past { Past }
import ./spelling { Correction, Earlier, Spellings, StoredParts }

// Papers of all kinds are numbered from one sequence, so the higher `id` is the later word.
pub data Slip {
  id: Int,
  trip_id: TripId,  // the one that it was signed for
  child_id: ChildId,
  guardian_id: AccountId,
  signer_is_guardian: Bool,  // as things now stand
  accepted: json.AsText<Parts>,
  recorded_by: AccountId,
  recorded_at: Moment,
}

pub Slip is Json, Row

fn Slip.is_from(self, child: ChildId, guardian: AccountId) -> Bool {
  @child_id == child and @guardian_id == guardian
}

// The other spellings that a withdrawal of everything is stored with. They're those that it would
// have if it named each part of these slips, in every spelling that it could.
pub fn others_of_everything(
  spellings: Spellings,
  slips: [Slip],
  is_withdrawn: fn(Slip) -> Bool,
) -> Parts {
  (names, periods) = (spellings.names(), spellings.periods())
  var accepted = Parts {}, nameable = Parts {}
  for alike in slips.chunks_by(
    slip => periods.map(period => spelling.is_within(slip.recorded_at, period))
  ) {
    found = names.filter(part => {
      alike.any(slip => is_withdrawn(slip) and slip.accepted.value.includes(part))
    })

    accepted = accepted.with_all(found)
    nameable = nameable.with_all(found).with_all(spellings.others(found, alike[0].recorded_at))
  }

  nameable.with_all(spellings.others(nameable, none)).without(accepted).distinct()
}

// All that bears on one trip. A withdrawal of everything may also have voided slips that don't
// count for this trip, and `indirect` has it again for each of those, naming that slip's parts. It
// also has it again to name its other spellings.
pub data History {
  slips: List<Slip>,
  withdrawals: List<No>,
  past: Past,
  indirect: List<No> = [],
  refusals: List<No> = [],
  corrections: List<Correction> = [],
  spellings: Spellings = Spellings {},
}

// ## The rules

pub spec fn History.accepts(self, slip: Slip, part: Part) -> Bool {
  @spellings.reads(slip.accepted.value, slip.recorded_at, part)
}

// A withdrawal takes what it names from all of the guardian's earlier slips, even those that a
// combination brings in afterward. One of everything voids each earlier slip for its lineage.
pub spec fn No.takes(self, slip: Slip, part: Part, spellings: Spellings) -> Bool {
  @child_id == slip.child_id
    and @guardian_id == slip.guardian_id
    and @id > slip.id
    and if @kind == :withdrawal_of_everything {
      @lineage.has(slip.trip_id)
    } else {
      @has_named(part, spellings)
    }
}

spec fn No.names(self, slip: Slip, part: Part, spellings: Spellings) -> Bool {
  @kind != :withdrawal_of_everything and @takes(slip, part, spellings)
}

// Since signing `slip`, its guardian has withdrawn everything from a trip where they had accepted
// `part`. That may be another trip than the slip's.
spec fn History.voided_since(self, slip: Slip, part: Part) -> Bool {
  any withdrawal in @withdrawals {
    withdrawal.kind == :withdrawal_of_everything
      and withdrawal.child_id == slip.child_id
      and withdrawal.guardian_id == slip.guardian_id
      and withdrawal.id > slip.id
      and any other in @slips {
        @accepts(other, part) and withdrawal.takes(other, part, @spellings)
      }
  }
}

// The slip's signer still gives their consent to `part` by it.
spec fn History.gives(self, slip: Slip, part: Part) -> Bool {
  slip.signer_is_guardian
    and @accepts(slip, part)
    and not @voided_since(slip, part)
    and not @any_stands(@withdrawals, (slip.child_id, slip.guardian_id, part))
    and every withdrawal in @withdrawals { not withdrawal.takes(slip, part, @spellings) }
    and every withdrawal in @indirect { not withdrawal.names(slip, part, @spellings) }
}

pub spec fn History.covers(self, slip: Slip, part: Part) -> Bool {
  @gives(slip, part) and not @is_refused(slip.child_id, part)
}

pub spec fn History.has_consent(self, child: ChildId, part: Part) -> Bool {
  any slip in @slips { slip.child_id == child and @covers(slip, part) }
}

pub spec fn History.clears(self, child: ChildId, plan: Parts) -> Bool {
  every part: Part {
    if plan.has(part) { @has_consent(child, part) }
  }
}

// `missing` has each part of the plan that the child lacks, once, and nothing else.
pub spec fn History.lacks_exactly(self, child: ChildId, plan: Parts, missing: Parts) -> Bool {
  missing.has_no_repeats() and every part: Part {
    missing.has(part) == (plan.has(part) and not @has_consent(child, part))
  }
}

pub spec fn History.has_taken_back(self, child: ChildId, guardian: AccountId, part: Part) -> Bool {
  (any slip in @slips { slip.is_from(child, guardian) and @accepts(slip, part) })
    and not any slip in @slips { slip.is_from(child, guardian) and @gives(slip, part) }
}

// ## Applying them

pub fn No.takes_all_of(self, slip: Slip) -> Bool {
  claim if result {
    every spellings: Spellings {
      every part: Part { @takes(slip, part, spellings) }
    }
  }

  @follows(slip) and @kind == :withdrawal_of_everything and @lineage.has(slip.trip_id)
}

// What a guardian can say yes or no to.
pub type Topic = (ChildId, AccountId, Part)

// The id of each guardian's latest withdrawal of each part, for each child. Comparing every slip
// with every withdrawal instead would let one guardian's papers hold up a departure list.
data Withdrawn { latest: Map<Topic, Int> = Map(), standing: Set<Topic> = Set() }

fn Withdrawn.has_since(self, slip: Slip, part: Part) -> Bool {
  @latest.get((slip.child_id, slip.guardian_id, part)) is some(id) and id > slip.id
}

fn Withdrawn.bars(self, slip: Slip, part: Part) -> Bool {
  @has_since(slip, part) or @standing.has((slip.child_id, slip.guardian_id, part))
}

fn Withdrawn.add(edit self, withdrawal: No, taken: Parts) {
  claim every slip: Slip {
    every part: Part {
      @has_since(slip, part)
        == ((old self).has_since(slip, part) or (withdrawal.follows(slip) and taken.has(part)))
    }
  }

  claim every part: Part {
    if taken.has(part) {
      @latest.has((withdrawal.child_id, withdrawal.guardian_id, part))
    }
  }

  claim every topic: Topic {
    if (old @latest).has(topic) { @latest.has(topic) }
  }

  named = taken.list()
  for at, next in named {
    invariant every slip: Slip {
      every part: Part {
        @has_since(slip, part)
          == ((old self).has_since(slip, part)
            or (withdrawal.follows(slip) and named[..at].has(part)))
      }
    }

    key = (withdrawal.child_id, withdrawal.guardian_id, next)
    @latest[key] = max(@latest.get(key) else withdrawal.id, withdrawal.id)
  }
}

// The latest of these withdrawals that voids the whole slip.
pub fn last_to_void(slip: Slip, withdrawals: [No]) -> read No? {
  claim if result is some(last) { withdrawals.has(last) and last.takes_all_of(slip) }
  claim every withdrawal in withdrawals {
    if withdrawal.takes_all_of(slip) { result is some(last) and last.id >= withdrawal.id }
  }

  last = try withdrawals.max_by(withdrawal => (withdrawal.takes_all_of(slip), withdrawal.id))
  if last.takes_all_of(slip) { last } else { none }
}

spec fn History.has_withdrawn(self, slip: Slip, part: Part) -> Bool {
  @voided_since(slip, part)
    or @any_stands(@withdrawals, (slip.child_id, slip.guardian_id, part))
    or (any withdrawal in @withdrawals { withdrawal.names(slip, part, @spellings) })
    or (any withdrawal in @indirect { withdrawal.names(slip, part, @spellings) })
}

fn Withdrawn.add_named(
  edit self,
  withdrawals: [No],
  children: [ChildId],
  plan: Parts,
  spellings: Spellings,
) {
  claim every slip: Slip {
    every part: Part {
      if children.has(slip.child_id) and plan.has(part) {
        @has_since(slip, part)
          == ((old self).has_since(slip, part)
            or any withdrawal in withdrawals { withdrawal.names(slip, part, spellings) })
      }
    }
  }

  claim every withdrawal in withdrawals {
    every part: Part {
      if children.has(withdrawal.child_id)
          and withdrawal.kind != :withdrawal_of_everything
          and plan.has(part)
          and withdrawal.has_named(part, spellings) {
        @latest.has((withdrawal.child_id, withdrawal.guardian_id, part))
      }
    }
  }

  for withdrawal in withdrawals {
    if withdrawal.kind == :withdrawal_of_everything or not children.has(withdrawal.child_id) {
      continue
    }

    when = withdrawal.recorded_at
    if withdrawal.parts is some(named) {
      @add(withdrawal, spellings.among(plan, named.value, when))
    }

    @add(withdrawal, spellings.among(plan, withdrawal.worked_out.gained, when))
    if withdrawal.other_spellings is some(more) {
      @add(withdrawal, spellings.among(plan, more.value, when))
    }
  }
}

// It's only for these children, and the parts of this plan.
fn History.withdrawn(self, children: [ChildId], plan: Parts) -> Withdrawn {
  claim every slip: Slip {
    every part: Part {
      if children.has(slip.child_id) and plan.has(part) {
        result.bars(slip, part) == @has_withdrawn(slip, part)
      }
    }
  }

  var withdrawn = Withdrawn {}
  withdrawn.add_named(@withdrawals, children, plan, @spellings)
  withdrawn.standing =
    Set.of(withdrawn.latest.keys().filter(topic => @has_standing(@withdrawals, topic)))
  withdrawn.add_named(@indirect, children, plan, @spellings)

  spec by_name = withdrawn
  for at, voided in @slips {
    invariant every slip: Slip {
      every part: Part {
        if children.has(slip.child_id) and plan.has(part) {
          withdrawn.has_since(slip, part)
            == (by_name.has_since(slip, part) or any done in @slips[..at] {
              @accepts(done, part) and any withdrawal in @withdrawals {
                withdrawal.follows(slip) and withdrawal.takes_all_of(done)
              }
            })
        }
      }
    }

    if children.has(voided.child_id) and last_to_void(voided, @withdrawals) is some(withdrawal) {
      withdrawn.add(withdrawal, @spellings.among(plan, voided.accepted.value, voided.recorded_at))
    }
  }

  withdrawn
}

fn Withdrawn.left_of(self, slip: Slip, plan: Parts, spellings: Spellings) -> Parts {
  claim every part: Part {
    result.has(part)
      == (plan.has(part)
        and slip.signer_is_guardian
        and spellings.reads(slip.accepted.value, slip.recorded_at, part)
        and not @bars(slip, part))
  }

  if not slip.signer_is_guardian { return Parts {} }
  spellings.among(plan, slip.accepted.value, slip.recorded_at).filter(part => not @bars(slip, part))
}

// For each slip in turn, the parts of `plan` that it still counts for.
pub fn History.covered(self, plan: Parts) -> List<Parts> {
  claim result.size == @slips.size
  claim every at, slip in @slips {
    result[at].has_no_repeats() and every part: Part {
      result[at].has(part) == (plan.has(part) and @covers(slip, part))
    }
  }

  children = @slips.map(slip => slip.child_id)
  (withdrawn, refused) = (@withdrawn(children, plan), @refused_for_each(children, plan))
  @slips.map(slip => {
    barred = refused.get(slip.child_id) else panic("it has each slip's child")
    withdrawn.left_of(slip, plan, @spellings).without(barred).distinct()
  })
}

// What a child still needs consent for. They're cleared if it's empty.
pub fn History.missing(self, child: ChildId, plan: Parts) -> Parts {
  claim @lacks_exactly(child, plan, result)

  (withdrawn, refused) = (@withdrawn([child], plan), @refused(child, plan))
  var left = plan
  for at, slip in @slips {
    invariant every part: Part {
      left.has(part)
        == (plan.has(part)
          and every done in @slips[..at] { not (done.child_id == child and @covers(done, part)) })
    }

    if slip.child_id == child {
      left = left.without(withdrawn.left_of(slip, left.without(refused), @spellings))
    }
  }

  left.distinct()
}

// Those of `parts` that the guardian once accepted for the child, but has withdrawn and not given
// again.
pub fn History.taken_back(self, child: ChildId, guardian: AccountId, parts: Parts) -> Parts {
  claim every part: Part {
    result.has(part) == (parts.has(part) and @has_taken_back(child, guardian, part))
  }

  withdrawn = @withdrawn([child], parts)
  var never_given = parts, not_given_now = parts
  for at, slip in @slips {
    invariant every part: Part {
      never_given.has(part)
        == (parts.has(part) and every done in @slips[..at] {
          not (done.is_from(child, guardian) and @accepts(done, part))
        })
    }

    invariant every part: Part {
      not_given_now.has(part)
        == (parts.has(part) and every done in @slips[..at] {
          not (done.is_from(child, guardian) and @gives(done, part))
        })
    }

    if not slip.is_from(child, guardian) { continue }
    never_given = never_given.without(@spellings.with_later(slip.accepted.value, slip.recorded_at))
    not_given_now = not_given_now.without(withdrawn.left_of(slip, not_given_now, @spellings))
  }

  not_given_now.without(never_given).distinct()
}
