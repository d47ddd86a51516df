// When a no stands, which has that heading in NOTES.md. No slip for another trip answers it.
part of consent

// ## The rule

// A no is followed from the trips that it was made on, so a yes there answers it. If it only
// reached this trip from another, it's followed from the others that it holds for.
spec fn No.starts_on(self, trip_id: TripId, past: Past) -> Bool {
  if any step in past.steps { @made_on.has(step.trip_id) } {
    @made_on.has(trip_id)
  } else {
    @lineage.has(trip_id) or @reached.has(trip_id)
  }
}

spec fn No.is_carried_onto(self, trip_id: TripId, part: Part) -> Bool {
  any carry in @worked_out.carried { carry.part == part and carry.onto.has(trip_id) }
}

// Some line of trips leads from the no to the step `at`, and its guardian has since accepted `part`
// on none of them.
spec fn No.stands_at(
  self,
  part: Part,
  slips: [Slip],
  spellings: Spellings,
  past: Past,
  at: Int,
) -> Bool {
  decreases max(at, 0)

  if not 0 <= at < past.steps.size { return false }
  step = past.steps[at]
  not (any slip in slips {
    slip.trip_id == step.trip_id and @is_answered_by(slip, part, spellings)
  })
    and (@starts_on(step.trip_id, past)
      or @is_carried_onto(step.trip_id, part)
      or any source in step.sources {
        source < at and @stands_at(part, slips, spellings, past, source)
      })
}

spec fn No.is_answered_by(self, slip: Slip, part: Part, spellings: Spellings) -> Bool {
  slip.child_id == @child_id
    and slip.guardian_id == @guardian_id
    and slip.id > @id
    and spellings.reads(slip.accepted.value, slip.recorded_at, part)
}

// A withdrawal of everything never stands against later slips, and a refusal only does while its
// maker is the child's guardian.
spec fn History.upholds(self, no: No, part: Part) -> Bool {
  (no.kind == :named_withdrawal or (no.kind == :refusal and no.maker_is_guardian))
    and no.has_named(part, @spellings)
    and any end in @past.ends { no.stands_at(part, @slips, @spellings, @past, end) }
}

// A no that still stands holds even against later slips, since those are for other trips.
spec fn History.any_stands(self, noes: [No], topic: Topic) -> Bool {
  any no in noes {
    no.child_id == topic.0 and no.guardian_id == topic.1 and @upholds(no, topic.2)
  }
}

// ## Applying it

fn No.can_stand(self) -> Bool {
  match @kind {
    :named_withdrawal => true
    :withdrawal_of_everything => false
    :refusal => @maker_is_guardian
  }
}

fn No.first_trips(self, past: Past) -> List<TripId> {
  claim every trip_id: TripId { result.has(trip_id) == @starts_on(trip_id, past) }

  if @made_on.any(id => past.counts(id)) { @made_on } else { @lineage + @reached }
}

fn No.carried_onto(self, part: Part) -> List<TripId> {
  claim every trip_id: TripId { result.has(trip_id) == @is_carried_onto(trip_id, part) }

  @worked_out.carried.filter(carry => carry.part == part).flat_map(carry => carry.onto)
}

// For each trip, the id of the latest slip that says yes to one topic.
pub type Yeses { latest: Map<TripId, Int> = Map() }

fn Yeses.has_after(self, trip_id: TripId, id: Int) -> Bool {
  @latest.get(trip_id) is some(last) and last > id
}

spec fn Yeses.are_all_in(self, history: History, topic: Topic) -> Bool {
  every trip_id: TripId {
    every id: Int {
      (@latest.get(trip_id) is some(last) and last > id) == any slip in history.slips {
        slip.trip_id == trip_id
          and slip.id > id
          and slip.is_from(topic.0, topic.1)
          and history.accepts(slip, topic.2)
      }
    }
  }
}

pub fn Yeses.new(slips: [Slip], is_yes: pure fn(Slip) -> Bool) -> Yeses {
  claim every trip_id: TripId {
    every id: Int {
      (result.latest.get(trip_id) is some(last) and last > id)
        == any slip in slips { slip.trip_id == trip_id and slip.id > id and is_yes(slip) }
    }
  }

  var latest = Map<TripId, Int>()
  for slip in slips {
    if is_yes(slip) {
      latest[slip.trip_id] = max(latest.get(slip.trip_id) else slip.id, slip.id)
    }
  }

  Yeses { latest }
}

// Those on the trips that were made before this one.
pub fn Yeses.older_than(self, trip_id: TripId) -> Yeses {
  var latest = @latest
  latest.retain((other, _) => other.value < trip_id.value)
  Yeses { latest }
}

pub fn Slip.says_yes(self, child: ChildId, guardian: AccountId, spellings: [Earlier]) -> Bool {
  @is_from(child, guardian) and spelling.includes_any(@accepted.value, @recorded_at, spellings)
}

fn History.yeses(self, topic: Topic) -> Yeses {
  claim result.are_all_in(self, topic)

  spellings = @spellings.leading_to(topic.2)
  Yeses(@slips, slip => slip.says_yes(topic.0, topic.1, spellings))
}

// These are the yeses to `part` in a history with this past, and the trips that it's carried onto.
spec fn No.is_judged_by(
  self,
  past: Past,
  onto: [TripId],
  yeses: Yeses,
  history: History,
  part: Part,
) -> Bool {
  history.past == past
    and yeses.are_all_in(history, (@child_id, @guardian_id, part))
    and every trip_id: TripId { onto.has(trip_id) == @is_carried_onto(trip_id, part) }
}

// Whether it stands for one part on the trip with this past, which needn't be a history's own.
pub fn No.stands_on(self, past: Past, onto: [TripId], yeses: Yeses) -> Bool {
  claim every history: History {
    every part: Part {
      if @is_judged_by(past, onto, yeses, history, part) {
        result == any end in past.ends {
          @stands_at(part, history.slips, history.spellings, past, end)
        }
      }
    }
  }

  first_trips = Set.of(@first_trips(past) + onto)
  var is_standing = List<Bool>()
  for at, step in past.steps {
    invariant is_standing.size == at
    invariant every history: History {
      every part: Part {
        if @is_judged_by(past, onto, yeses, history, part) {
          every done in 0..at {
            is_standing[done] == @stands_at(part, history.slips, history.spellings, past, done)
          }
        }
      }
    }

    arrives = step.sources.any(source => is_standing[source]) or first_trips.has(step.trip_id)
    is_standing.push(arrives and not yeses.has_after(step.trip_id, @id))
  }

  past.ends.any(end => is_standing[end])
}

fn History.stands(self, no: No, part: Part, yeses: Yeses) -> Bool {
  proved require yeses.are_all_in(self, (no.child_id, no.guardian_id, part))
  claim result == any end in @past.ends { no.stands_at(part, @slips, @spellings, @past, end) }

  no.stands_on(@past, no.carried_onto(part), yeses)
}

fn History.has_standing(self, noes: [No], topic: Topic) -> Bool {
  claim result == @any_stands(noes, topic)

  (child, guardian, part) = topic
  (yeses, spellings) = (@yeses(topic), @spellings.leading_to(part))
  noes.any(no => {
    no.is_from(child, guardian)
      and no.can_stand()
      and no.names_any(spellings)
      and @stands(no, part, yeses)
  })
}
