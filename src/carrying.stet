// Carrying a refusal over, which has that heading in NOTES.md. A trip that resumes another drops
// the other trips' papers. But if the resumed trip didn't have a child, each refusal that stands on
// the divided trip is carried onto the new one.
import ./access { TripId }
import ./consent { Carry, No, Yeses }
import ./parts { Part, Parts }
import ./past { Resumption }
import ./records { Records, Seat }
import ./shortcuts { Cache, Settled }

// ## The rule

fn lacked_the_child(records: Records, piece: Resumption, no: No) -> Bool {
  not records.seats.has(Seat { trip_id: piece.resumed, child_id: no.child_id })
}

// The trips that a no to one part is carried onto, given the yeses to it on each divided trip.
// From then on it stands there too, so a later division can carry it further.
pub fn carried_onto(
  records: Records,
  no: No,
  yeses_on: fn(TripId) -> Frozen<Yeses>,
) -> List<TripId> {
  if no.kind != :refusal { return [] }
  var onto = List<TripId>()
  for division in records.divisions {
    pieces = division.pieces.filter(piece => lacked_the_child(records, piece, no))
    if not pieces.is_empty() and no.stands_on(division.past, onto, yeses_on(division.divided)) {
      onto.extend(pieces.map(piece => piece.trip_id))
    }
  }

  onto
}

// It only matters where that's in the past of the trip in question.
fn carry_of(records: Records, edit cache: Cache, no: No, part: Part) -> Carry? {
  topic = (no.child_id, no.guardian_id, part)
  onto = carried_onto(records, no, divided => cache.yeses_on(divided, topic))
    .filter(id => records.background.counted.has(id))
  if onto.is_empty() { none } else { Carry { part, onto } }
}

// A refusal is carried in each spelling that it has, including those that it has `gained`.
fn parts_to_carry(records: Records, no: No, gained: Parts) -> List<Part> {
  named = no.recorded_names().with_all(gained)
  records.background.spellings.with_later(named, no.recorded_at).list()
}

// ## Applying it

// Both this and `gained` are by the no's id.
pub fn carries_of_each(
  records: Records,
  edit cache: Cache,
  gained: Map<Int, Parts>,
) -> Map<Int, List<Carry>> {
  in_the_past = records.divisions
    .flat_map(division => division.pieces)
    .filter(piece => records.background.counted.has(piece.trip_id))
  var settled = Settled(), carries = Map<Int, List<Carry>>()
  for _, no in reverse records.noes {
    if no.kind == :refusal and in_the_past.any(piece => lacked_the_child(records, piece, no)) {
      named = parts_to_carry(records, no, gained.get(no.id) else Parts {})
      carries[no.id] = settled.carries(no, named, part => carry_of(records, edit cache, no, part))
    }
  }

  carries
}
