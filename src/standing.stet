// When a withdrawal of named parts still stands, so that no slip for another trip brings them back.
part of consent

// ## The rule

// A withdrawal is followed from the trips that it was made on, so a yes there answers it. If it
// only reached this trip from another, it's followed from those that they share.
fn Withdrawal.first_trips(self, past: Past) -> List<TripId> {
  if @made_on.any(id => past.counts(id)) { @made_on } else { @trip_ids + @reached }
}

// Some line of trips leads from the withdrawal to the step `at`, and its guardian has since
// accepted `part` on none of them.
spec fn Withdrawal.stands_at(self, part: Part, slips: [Slip], past: Past, at: Int) -> Bool {
  if not 0 <= at < past.steps.size { return false }
  step = past.steps[at]
  not (any slip in slips { slip.trip_id == step.trip_id and @is_answered_by(slip, part) })
    and (@first_trips(past).has(step.trip_id)
      or any source in step.sources { source < at and @stands_at(part, slips, past, source) })
}

spec fn Withdrawal.is_answered_by(self, slip: Slip, part: Part) -> Bool {
  slip.child_id == @child_id
    and slip.guardian_id == @guardian_id
    and slip.id > @id
    and slip.accepted.value.has(part)
}

// A withdrawal that still stands holds even against later slips, since those are for other trips.
spec fn History.still_refuses(self, child: ChildId, guardian: AccountId, part: Part) -> Bool {
  any withdrawal in @withdrawals {
    withdrawal.child_id == child
      and withdrawal.guardian_id == guardian
      and withdrawal.parts is some(named)
      and named.value.has(part)
      and any end in @past.ends { withdrawal.stands_at(part, @slips, @past, end) }
  }
}

// ## Applying it

// The id of the guardian's latest slip with the part, for each trip that has one.
fn History.last_yeses(self, topic: Topic) -> Map<TripId, Int> {
  (child, guardian, part) = topic
  var latest = Map<TripId, Int>()
  for slip in @slips {
    if slip.child_id == child
        and slip.guardian_id == guardian
        and slip.accepted.value.includes(part) {
      latest[slip.trip_id] = max(latest.get(slip.trip_id) else slip.id, slip.id)
    }
  }

  latest
}

fn Withdrawal.stands(self, past: Past, yeses: Map<TripId, Int>) -> Bool {
  first_trips = @first_trips(past)
  var is_standing = List<Bool>()
  for step in past.steps {
    arrives = step.sources.any(source => is_standing[source]) or first_trips.has(step.trip_id)
    is_standing.push(arrives and not (yeses.get(step.trip_id) is some(id) and id > @id))
  }

  past.ends.any(end => is_standing[end])
}

fn History.has_standing_no(self, topic: Topic) -> Bool {
  claim result == @still_refuses(topic.0, topic.1, topic.2)

  (child, guardian, part) = topic
  yeses = @last_yeses(topic)
  @withdrawals.any(withdrawal => {
    withdrawal.child_id == child
      and withdrawal.guardian_id == guardian
      and withdrawal.parts is some(named)
      and named.value.includes(part)
      and withdrawal.stands(@past, yeses)
  })
}
