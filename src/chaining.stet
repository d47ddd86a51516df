// How corrections follow on from one another.
import sql { Row }
import ./access { TripId }
import ./parts { Part }
import ./past { Past }
import ./spelling { Correction, Spellings }

pub data Made { trip_id: TripId, correction: Correction }
pub Made is Row

// A correction only follows on from older ones, since a name that has been corrected is free for
// another part. But trips that were apart knew nothing of each other's. So where one of those had
// already corrected the new name, this adds a step that goes straight on to what that became.
pub fn chained(made: [Made], its_past: Past) -> Spellings {
  var steps = List<Made>(), corrected = Set<Part>()
  for next in made {
    shortcuts = if corrected.has(next.correction.new_part()) {
      shortcuts_from(next, steps, its_past.up_to(next.trip_id))
    } else {
      []
    }

    steps.append([next] + shortcuts)
    corrected.add(next.correction.old_part())
  }

  Spellings { steps: steps.map(step => step.correction) }
}

fn shortcuts_from(next: Made, older: [Made], known: Set<TripId>) -> List<Made> {
  var shortcuts = List<Made>(), reached = Set.of([next.correction.new_part()])
  for step in older {
    if known.has(step.trip_id) or not reached.has(step.correction.old_part()) { continue }
    if reached.add(step.correction.new_part()) {
      shortcuts.push(Made {
        ..next,
        correction: Correction { ..next.correction, to: step.correction.to },
      })
    }
  }

  shortcuts
}
