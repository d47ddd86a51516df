import random
import ./access { AccountId }
import ./names { Name }
import ./parts { Parts }

const pool: List<Text> = ["Tour", "Walk", "Lunch", "Meal", "Swim"]

fn name(text: Str) -> Name { Name.read(text) else panic("it's a valid name") }

data Change { from: Text, to: Text }

// Corrections that the server would accept, one after another, for a plan with three activities.
fn drawn_changes(edit rng: random.Rng) -> List<Change> {
  var names = pool
  rng.shuffle(edit names)
  List.filled_by(1 + rng.below(7), _ => {
    (planned, spare) = (rng.below(3), 3 + rng.below(2))
    names.swap(planned, spare)
    Change { from: names[spare], to: names[planned] }
  })
}

// A trip was divided, and its halves were combined.
const whole = TripId(1)
const left = TripId(2)
const right = TripId(3)
const together = TripId(4)

// For each name in the pool, all that a slip for it is read as on the combined trip. The slip was
// recorded after `earlier` of the changes.
fn readings(changes: [(TripId, Change)], earlier: Int = 0) -> List<Set<Text>> {
  made = List.filled_by(changes.size, at => Made {
    trip_id: changes[at].0,
    correction: Correction {
      kind: :activities,
      from: name(changes[at].1.from),
      to: name(changes[at].1.to),
      recorded_by: AccountId(1),
      recorded_at: Moment.from_seconds(2 * at + 1),
    },
  })

  graph = past.graph_of(
    [whole, left, right, together],
    [
      past.Edge { trip_id: left, source_id: whole },
      past.Edge { trip_id: right, source_id: whole },
      past.Edge { trip_id: together, source_id: left },
      past.Edge { trip_id: together, source_id: right },
    ],
  )

  all = CorrectionLog(made, graph)
  spellings = all.spellings(all.in_force_on_any(graph, [together], _ => true))
  pool.map(written => {
    spelled =
      spellings.with_later(Parts { activities: [name(written)] }, Moment.from_seconds(2 * earlier))
    Set.of(spelled.activities.map(found => "{found}"))
  })
}

// Each half makes its own in order, and they take turns at random.
fn on_each_half(edit rng: random.Rng, ours: [Change], theirs: [Change]) -> List<(TripId, Change)> {
  var turns = List.filled(ours.size, left) + List.filled(theirs.size, right)
  rng.shuffle(edit turns)
  List.filled_by(turns.size, at => {
    done = turns[..at].count(trip => trip == turns[at])
    (turns[at], if turns[at] == left { ours[done] } else { theirs[done] })
  })
}

// Those of one trip's changes that count for a slip that came after `earlier` of them.
fn counting(changes: [Change], earlier: Int) -> List<Change> {
  var counts = List.filled(changes.size, true), holding = List<Int>()
  for at, change in changes {
    taken_back =
      holding.filter(first => changes[first] == Change { from: change.to, to: change.from })
    if taken_back.is_empty() {
      holding.push(at)
    } else {
      counts[at] = taken_back[0] < earlier <= at
    }

    holding.retain(first => not taken_back.has(first))
    for first in taken_back { counts[first] = false }
  }

  List.filled_by(changes.size, at => at).filter(at => counts[at]).map(at => changes[at])
}

test "on one trip, a correction follows on from just the earlier ones that count" (seed: Int) {
  var rng = random.new(seed)
  changes = drawn_changes(edit rng) + drawn_changes(edit rng)
  earlier = rng.below(changes.size + 1)
  expect readings(on_each_half(edit rng, changes, []), earlier) == pool.map(written => {
    var spelled = Set.of([written])
    for change in counting(changes, earlier) {
      if spelled.has(change.from) { spelled.add(change.to) }
    }

    spelled
  })
}

test "making any corrections on both halves comes to the same as making them once" (seed: Int) {
  var rng = random.new(seed)
  changes = drawn_changes(edit rng)
  once = readings(on_each_half(edit rng, changes, []))
  expect readings(on_each_half(edit rng, changes, changes)) == once
}

test "corrections of case change no reading, wherever and whenever they're made" (seed: Int) {
  var rng = random.new(seed)
  (ours, theirs) = (drawn_changes(edit rng), drawn_changes(edit rng))
  var changes = on_each_half(edit rng, ours, copy theirs[..rng.below(theirs.size)])
  before = readings(changes)
  for to in pool + pool {
    half = if rng.chance(0.5) { left } else { right }
    changes.insert(rng.below(changes.size + 1), (half, Change { from: to.lower_ascii(), to }))
  }

  expect readings(changes) == before
}

test "nothing that the other half corrects follows on from a name that was reused" (seed: Int) {
  var rng = random.new(seed)
  ours = [Change { from: "Tour", to: "Walk" }, Change { from: "Lunch", to: "Tour" }]
  theirs = drawn_changes(edit rng).filter(change => change.from != "Lunch")
  expect readings(on_each_half(edit rng, ours, theirs))[2] == Set.of(["Lunch", "Tour"])
}

// The claims about correcting in promises.stet take this for granted.
test "after one more correction, just what had the old spelling has the new" (seed: Int) {
  var rng = random.new(seed)
  (ours, theirs, new) =
    (drawn_changes(edit rng), drawn_changes(edit rng), drawn_changes(edit rng)[0])
  changes = on_each_half(edit rng, ours, theirs)
  if (ours + theirs).has(Change { from: new.to, to: new.from }) { return }  // It's a reversal.
  earlier = rng.below(changes.size + 1)
  expect readings(changes + [(together, new)], earlier)
    == readings(changes, earlier).map(before => {
      if before.has(new.from) { before.union(Set.of([new.to])) } else { before }
    })
}
