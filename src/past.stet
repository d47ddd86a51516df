// How a trip came about, through combinations and divisions.
import sql
import server/db { Tx }
import ./access { TripId }

// `sources` are the positions of the earlier steps that this one was made from.
pub data Step { trip_id: TripId, sources: List<Size> }

// `ends` is the position of the trip itself, or those of all that it has become. The slips of
// `trip_ids` count there.
pub data Past { steps: List<Step>, ends: List<Size>, trip_ids: List<TripId> }

data Link is sql.Row { trip_id: TripId, source_id: TripId }

fn past_of(lineage: [TripId], links: [Link]) -> Past {
  var steps = List<Step>(), ends = List<Size>(), positions = Map<TripId, Size>()
  for trip_id in lineage.sorted_by(id => id.value) {
    sources = links.filter(link => link.trip_id == trip_id).map(link => {
      positions.get(link.source_id) else panic("a trip's sources are older, and in its lineage")
    })

    positions[trip_id] = steps.size
    if not links.any(link => link.source_id == trip_id) { ends.push(steps.size) }
    steps.push(Step { trip_id, sources })
  }

  Past { steps, ends, trip_ids: lineage }
}

pub fn load(edit tx: Tx, lineage: [TripId]) -> Past {
  links = tx.all<Link>(
    "select * from {access.sources()} where trip_id = any({lineage}) order by trip_id, source_id"
  )

  past_of(lineage, links)
}
