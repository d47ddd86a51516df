// All that bears on a trip whichever child is in question: its relatives, and their corrections.
import server/db { Tx }
import ./access { TripId }
import ./chaining { CorrectionLog, Made }
import ./past { Graph, Past }
import ./spelling { Spellings }

// `graph` and `corrections` cover all of the trip's relatives. The other fields are its own, or
// those of all that it has become if it has been replaced.
pub type Background {
  pub readonly trip_id: TripId,
  pub readonly graph: Graph,
  pub readonly corrections: CorrectionLog,
  pub readonly past: Past,
  pub readonly counted: Set<TripId>,  // the trips whose slips count for it
  pub readonly in_force: Set<Size>,   // positions in `corrections`
  pub readonly spellings: Frozen<Spellings>,
}

pub fn load(edit tx: Tx, trip_id: TripId) -> Background {
  claim if succeeds { result.trip_id == trip_id }

  graph = past.load(edit tx, trip_id)
  made = tx.all<Made>(
    "select * from {access.corrections()} where trip_id = any({graph.trips()}) order by id"
  )

  (ends, corrections) = (graph.current([trip_id]), CorrectionLog(made, graph))
  in_force = corrections.in_force_on_any(graph, ends, _ => true)
  (its_past, counted) = (graph.past_of(ends), graph.counted(ends))
  spellings = Frozen.of(corrections.spellings(in_force))
  Background {
    trip_id,
    graph,
    corrections,
    past: its_past,
    counted,
    in_force: Set.of(in_force),
    spellings,
  }
}

// The corrections that would be in force if this trip were combined with the other.
pub fn Background.in_force_along_with(self, other: TripId) -> List<Size> {
  @corrections.in_force(@corrections.holding(@counted.union(@graph.counted([other]))))
}
