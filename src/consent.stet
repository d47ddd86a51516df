// Which slips still count. What guardians have said is kept as they said it, and compared afresh
// with the plan each time. No change to a trip touches it, which is why an undo revives consent.
import json { Json }
import sql { Row }
import ./access { AccountId, ChildId, TripId }
import ./parts { Part, Parts }
import ./past { Past }

// Slips and withdrawals are numbered from one sequence, so the higher `id` is the later word.
pub data Slip {
  id: Int,
  trip_id: TripId,  // the one that it was signed for
  child_id: ChildId,
  guardian_id: AccountId,
  signer_is_guardian: Bool,  // as things now stand
  accepted: json.AsText<Parts>,
  recorded_by: AccountId,
  recorded_at: Moment,
}

pub Slip is Json, Row

fn Slip.is_from(self, child: ChildId, guardian: AccountId) -> Bool {
  @child_id == child and @guardian_id == guardian
}

// It takes `parts` from all of the guardian's earlier slips, even those that a combination brings
// in afterward. With no `parts`, it voids each earlier slip for one of `trip_ids`, and takes what
// those accepted from the rest.
pub data Withdrawal {
  id: Int,
  trip_ids: List<TripId>,
  child_id: ChildId,
  guardian_id: AccountId,
  parts: json.AsText<Parts>?,
  recorded_by: AccountId,
  recorded_at: Moment,
  made_on: List<TripId> = [],  // the trip that it was sent to, or what that had become by then
  reached: List<TripId> = [],  // the trips that then shared a past with those, unless it's old
}

pub Withdrawal is Json {
  skip made_on
  skip reached
}

pub Withdrawal is Row

// All that bears on one trip. A withdrawal of everything may also have voided slips that this trip
// has dropped, and `indirect` has it again for each of those, naming that slip's parts.
pub data History {
  slips: List<Slip>,
  withdrawals: List<Withdrawal>,
  past: Past,
  indirect: List<Withdrawal> = [],
}

// ## The rules

pub spec fn Withdrawal.takes(self, slip: Slip, part: Part) -> Bool {
  @child_id == slip.child_id
    and @guardian_id == slip.guardian_id
    and @id > slip.id
    and if @parts is some(named) { named.value.has(part) } else { @trip_ids.has(slip.trip_id) }
}

spec fn Withdrawal.names(self, slip: Slip, part: Part) -> Bool {
  @parts is not none and @takes(slip, part)
}

// Since signing `slip`, its guardian has withdrawn everything from a trip where they had accepted
// `part`. That may be another trip than the slip's.
spec fn History.voided_since(self, slip: Slip, part: Part) -> Bool {
  any withdrawal in @withdrawals {
    withdrawal.parts is none
      and withdrawal.child_id == slip.child_id
      and withdrawal.guardian_id == slip.guardian_id
      and withdrawal.id > slip.id
      and any other in @slips {
        other.accepted.value.has(part) and withdrawal.takes(other, part)
      }
  }
}

// A withdrawal is followed from the trips that it was made on, so a yes there answers it. If it
// only reached this trip from another, it's followed from those that they share.
fn Withdrawal.first_trips(self, past: Past) -> List<TripId> {
  if @made_on.any(id => past.counts(id)) { @made_on } else { @trip_ids + @reached }
}

// Some line of trips leads from the withdrawal to the step `at`, and its guardian has since
// accepted `part` on none of them.
spec fn Withdrawal.stands_at(self, part: Part, slips: [Slip], past: Past, at: Int) -> Bool {
  if not 0 <= at < past.steps.size { return false }
  step = past.steps[at]
  not (any slip in slips { slip.trip_id == step.trip_id and @is_answered_by(slip, part) })
    and (@first_trips(past).has(step.trip_id)
      or any source in step.sources { source < at and @stands_at(part, slips, past, source) })
}

spec fn Withdrawal.is_answered_by(self, slip: Slip, part: Part) -> Bool {
  slip.child_id == @child_id
    and slip.guardian_id == @guardian_id
    and slip.id > @id
    and slip.accepted.value.has(part)
}

// A withdrawal that still stands holds even against later slips, since those are for other trips.
spec fn History.still_refuses(self, child: ChildId, guardian: AccountId, part: Part) -> Bool {
  any withdrawal in @withdrawals {
    withdrawal.child_id == child
      and withdrawal.guardian_id == guardian
      and withdrawal.parts is some(named)
      and named.value.has(part)
      and any end in @past.ends { withdrawal.stands_at(part, @slips, @past, end) }
  }
}

pub spec fn History.covers(self, slip: Slip, part: Part) -> Bool {
  slip.signer_is_guardian
    and slip.accepted.value.has(part)
    and not @voided_since(slip, part)
    and not @still_refuses(slip.child_id, slip.guardian_id, part)
    and every withdrawal in @withdrawals { not withdrawal.takes(slip, part) }
    and every withdrawal in @indirect { not withdrawal.names(slip, part) }
}

pub spec fn History.has_consent(self, child: ChildId, part: Part) -> Bool {
  any slip in @slips { slip.child_id == child and @covers(slip, part) }
}

pub spec fn History.clears(self, child: ChildId, plan: Parts) -> Bool {
  every part: Part {
    if plan.has(part) { @has_consent(child, part) }
  }
}

// `missing` has each part of the plan that the child lacks, once, and nothing else.
pub spec fn History.lacks_exactly(self, child: ChildId, plan: Parts, missing: Parts) -> Bool {
  missing.has_no_repeats() and every part: Part {
    missing.has(part) == (plan.has(part) and not @has_consent(child, part))
  }
}

pub spec fn History.has_taken_back(self, child: ChildId, guardian: AccountId, part: Part) -> Bool {
  (any slip in @slips {
    slip.is_from(child, guardian) and slip.accepted.value.has(part)
  }) and not any slip in @slips { slip.is_from(child, guardian) and @covers(slip, part) }
}

// ## Applying them

fn Withdrawal.follows(self, slip: Slip) -> Bool {
  @child_id == slip.child_id and @guardian_id == slip.guardian_id and @id > slip.id
}

pub fn Withdrawal.takes_all_of(self, slip: Slip) -> Bool {
  claim if result {
    every part: Part { @takes(slip, part) }
  }

  @follows(slip) and @parts is none and @trip_ids.has(slip.trip_id)
}

// What a guardian can say yes or no to.
type Topic = (ChildId, AccountId, Part)

// The id of the guardian's latest slip with the part, for each trip that has one.
fn History.last_yeses(self, topic: Topic) -> Map<TripId, Int> {
  (child, guardian, part) = topic
  var latest = Map<TripId, Int>()
  for slip in @slips {
    if slip.child_id == child
        and slip.guardian_id == guardian
        and slip.accepted.value.includes(part) {
      latest[slip.trip_id] = max(latest.get(slip.trip_id) else slip.id, slip.id)
    }
  }

  latest
}

fn Withdrawal.stands(self, past: Past, yeses: Map<TripId, Int>) -> Bool {
  first_trips = @first_trips(past)
  var is_standing = List<Bool>()
  for step in past.steps {
    arrives = step.sources.any(source => is_standing[source]) or first_trips.has(step.trip_id)
    is_standing.push(arrives and not (yeses.get(step.trip_id) is some(id) and id > @id))
  }

  past.ends.any(end => is_standing[end])
}

fn History.has_standing_no(self, topic: Topic) -> Bool {
  claim result == @still_refuses(topic.0, topic.1, topic.2)

  (child, guardian, part) = topic
  yeses = @last_yeses(topic)
  @withdrawals.any(withdrawal => {
    withdrawal.child_id == child
      and withdrawal.guardian_id == guardian
      and withdrawal.parts is some(named)
      and named.value.includes(part)
      and withdrawal.stands(@past, yeses)
  })
}

// The id of each guardian's latest no to each part, for each child. Comparing every slip with every
// withdrawal instead would let one guardian's papers hold up a departure list.
data Noes { latest: Map<Topic, Int> = Map(), standing: Set<Topic> = Set() }

fn Noes.bars(self, slip: Slip, part: Part) -> Bool {
  topic = (slip.child_id, slip.guardian_id, part)
  @latest.get(topic) is some(id) and (id > slip.id or @standing.has(topic))
}

fn Noes.add(edit self, withdrawal: Withdrawal, taken: Parts) {
  claim every slip: Slip {
    every part: Part {
      @bars(slip, part)
        == ((old self).bars(slip, part) or (withdrawal.follows(slip) and taken.has(part)))
    }
  }

  named = taken.list()
  for at, next in named {
    invariant every slip: Slip {
      every part: Part {
        @bars(slip, part)
          == ((old self).bars(slip, part) or (withdrawal.follows(slip) and named[..at].has(part)))
      }
    }

    key = (withdrawal.child_id, withdrawal.guardian_id, next)
    @latest[key] = max(@latest.get(key) else withdrawal.id, withdrawal.id)
  }
}

// The latest of these withdrawals that voids the whole slip.
pub fn last_to_void(slip: Slip, withdrawals: [Withdrawal]) -> read Withdrawal? {
  claim if result is some(last) { withdrawals.has(last) and last.takes_all_of(slip) }
  claim every withdrawal in withdrawals {
    if withdrawal.takes_all_of(slip) { result is some(last) and last.id >= withdrawal.id }
  }

  last = try withdrawals.max_by(withdrawal => (withdrawal.takes_all_of(slip), withdrawal.id))
  if last.takes_all_of(slip) { last } else { none }
}

spec fn History.has_withdrawn(self, slip: Slip, part: Part) -> Bool {
  @voided_since(slip, part)
    or @still_refuses(slip.child_id, slip.guardian_id, part)
    or (any withdrawal in @withdrawals { withdrawal.names(slip, part) })
    or (any withdrawal in @indirect { withdrawal.names(slip, part) })
}

fn Noes.add_named(edit self, withdrawals: [Withdrawal], children: [ChildId], plan: Parts) {
  for withdrawal in withdrawals {
    if children.has(withdrawal.child_id) and withdrawal.parts is some(named) {
      @add(withdrawal, plan.shared_with(named.value))
    }
  }
}

// It's only for these children, and the parts of this plan.
fn History.noes(self, children: [ChildId], plan: Parts) -> Noes {
  claim every slip: Slip {
    every part: Part {
      if children.has(slip.child_id) and plan.has(part) {
        result.bars(slip, part) == @has_withdrawn(slip, part)
      }
    }
  }

  var noes = Noes {}
  noes.add_named(@withdrawals, children, plan)
  noes.standing = Set.of(noes.latest.keys().filter(topic => @has_standing_no(topic)))
  noes.add_named(@indirect, children, plan)

  spec by_name = noes
  for at, voided in @slips {
    invariant every slip: Slip {
      every part: Part {
        if children.has(slip.child_id) and plan.has(part) {
          noes.bars(slip, part)
            == (by_name.bars(slip, part) or any done in @slips[..at] {
              done.accepted.value.has(part) and any withdrawal in @withdrawals {
                withdrawal.follows(slip) and withdrawal.takes_all_of(done)
              }
            })
        }
      }
    }

    if children.has(voided.child_id) and last_to_void(voided, @withdrawals) is some(withdrawal) {
      noes.add(withdrawal, plan.shared_with(voided.accepted.value))
    }
  }

  noes
}

fn Noes.left_of(self, slip: Slip, plan: Parts) -> Parts {
  claim every part: Part {
    result.has(part)
      == (plan.has(part)
        and slip.signer_is_guardian
        and slip.accepted.value.has(part)
        and not @bars(slip, part))
  }

  if not slip.signer_is_guardian { return Parts {} }
  plan.shared_with(slip.accepted.value).filter(part => not @bars(slip, part))
}

// For each slip in turn, the parts of `plan` that it still counts for.
pub fn History.covered(self, plan: Parts) -> List<Parts> {
  claim result.size == @slips.size
  claim every at, slip in @slips {
    result[at].has_no_repeats() and every part: Part {
      result[at].has(part) == (plan.has(part) and @covers(slip, part))
    }
  }

  noes = @noes(@slips.map(slip => slip.child_id), plan)
  @slips.map(slip => noes.left_of(slip, plan).distinct())
}

// What a child still needs consent for. They're cleared if it's empty.
pub fn History.missing(self, child: ChildId, plan: Parts) -> Parts {
  claim @lacks_exactly(child, plan, result)

  noes = @noes([child], plan)
  var left = plan
  for at, slip in @slips {
    invariant every part: Part {
      left.has(part)
        == (plan.has(part)
          and every done in @slips[..at] { not (done.child_id == child and @covers(done, part)) })
    }

    if slip.child_id == child { left = left.without(noes.left_of(slip, left)) }
  }

  left.distinct()
}

// Those of `parts` that the guardian once accepted for the child, but has withdrawn and not given
// again.
pub fn History.taken_back(self, child: ChildId, guardian: AccountId, parts: Parts) -> Parts {
  claim every part: Part {
    result.has(part) == (parts.has(part) and @has_taken_back(child, guardian, part))
  }

  noes = @noes([child], parts)
  var never_given = parts, not_given_now = parts
  for at, slip in @slips {
    invariant every part: Part {
      never_given.has(part)
        == (parts.has(part) and every done in @slips[..at] {
          not (done.is_from(child, guardian) and done.accepted.value.has(part))
        })
    }

    invariant every part: Part {
      not_given_now.has(part)
        == (parts.has(part) and every done in @slips[..at] {
          not (done.is_from(child, guardian) and @covers(done, part))
        })
    }

    if not slip.is_from(child, guardian) { continue }
    never_given = never_given.without(slip.accepted.value)
    not_given_now = not_given_now.without(noes.left_of(slip, not_given_now))
  }

  not_given_now.without(never_given).distinct()
}

// ## Harm that never happens

pub proof fn nobody_goes_without_a_slip(history: History, child: ChildId, plan: parts.Plan) {
  require every slip in history.slips { slip.child_id != child }

  claim not history.missing(child, plan).is_empty()
}

pub proof fn dropping_voids_nothing(history: History, child: ChildId, before: Parts, after: Parts) {
  require every part: Part {
    if after.has(part) { before.has(part) }
  }

  claim if history.missing(child, before).is_empty() { history.missing(child, after).is_empty() }
  claim history.missing(child, after).without(history.missing(child, before)).is_empty()
}

// Whatever was signed in the meantime, going back to a plan asks again only for what was withdrawn.
pub proof fn undoing_revives(then: History, now: History, child: ChildId, plan: Parts, part: Part) {
  require every slip in then.slips { now.slips.has(slip) }
  require every withdrawal in now.withdrawals {
    then.withdrawals.has(withdrawal)
      or every slip in then.slips { not withdrawal.takes(slip, part) }
  }

  require every slip in then.slips {
    if now.voided_since(slip, part) { then.voided_since(slip, part) }
  }

  claim if now.missing(child, plan).has(part) { then.missing(child, plan).has(part) }
}

// A guardian who signs for just what they're asked is never asked for more.
pub proof fn signing_what_is_asked_clears(then: History, now: History, new: Slip, plan: Parts) {
  require now.slips == then.slips + [new] and now.withdrawals == then.withdrawals
  require new.signer_is_guardian and new.accepted.value == then.missing(new.child_id, plan)
  require every withdrawal in then.withdrawals { withdrawal.id < new.id }

  claim now.missing(new.child_id, plan).is_empty()
}

// The slip's signer has since said no to `part`, by name or by withdrawing everything from a trip
// where they had accepted it, on any slip. This doesn't call `takes`, so that a mistake there would
// show.
spec fn History.said_no_since(self, slip: Slip, part: Part) -> Bool {
  any later in @withdrawals {
    later.id > slip.id
      and later.child_id == slip.child_id
      and later.guardian_id == slip.guardian_id
      and ((later.parts is some(named) and named.value.has(part))
        or (later.parts is none and any given in @slips {
          given.id < later.id
            and given.child_id == later.child_id
            and given.guardian_id == later.guardian_id
            and later.trip_ids.has(given.trip_id)
            and given.accepted.value.has(part)
        }))
  }
}

// If each guardian's last word on a part was no, the child goes on no trip that has it.
pub proof fn no_means_no(history: History, child: ChildId, plan: Parts, part: Part) {
  require every slip in history.slips {
    if slip.child_id == child and slip.signer_is_guardian and slip.accepted.value.has(part) {
      history.said_no_since(slip, part)
    }
  }

  claim if plan.has(part) { not history.missing(child, plan).is_empty() }
  claim if plan.has(part) { history.missing(child, plan).has(part) }
}

// If each guardian who signed has since withdrawn everything, the child goes nowhere. That holds
// for any plan, so no edit or undo brings any of it back.
pub proof fn no_to_everything_means_no(history: History, child: ChildId, plan: parts.Plan) {
  require every slip in history.slips {
    if slip.child_id == child and slip.signer_is_guardian {
      any later in history.withdrawals {
        later.id > slip.id
          and later.child_id == child
          and later.guardian_id == slip.guardian_id
          and later.parts is none
          and later.trip_ids.has(slip.trip_id)
      }
    }
  }

  claim not history.missing(child, plan).is_empty()
  claim every part: Part { history.missing(child, plan).has(part) == plan.has(part) }
}

// A withdrawal gives no consent, and takes none from another guardian's slip or another child's.
pub proof fn withdrawing_only_takes_ones_own(
  then: History,
  now: History,
  new: Withdrawal,
  at: Size,
  plan: Parts,
) {
  require now.slips == then.slips and now.withdrawals == then.withdrawals + [new]
  require at < now.slips.size

  spec slip = now.slips[at]
  claim now.covered(plan)[at].without(then.covered(plan)[at]).is_empty()
  claim if slip.guardian_id != new.guardian_id or slip.child_id != new.child_id {
    then.covered(plan)[at].without(now.covered(plan)[at]).is_empty()
  }
}
