// A trip that resumes another drops the other trips' papers. But if the resumed trip didn't have a
// child, each refusal that stands on the divided trip is carried onto the new one.
part of records

fn Records.lacks(self, piece: Resumption, child_id: ChildId) -> Bool {
  not @seats.has(Seat { trip_id: piece.resumed, child_id })
}

// The trips that a refusal of one part is carried onto, given the yeses to it on a divided trip.
fn Records.carried_onto(self, no: No, yeses_on: fn(TripId) -> Frozen<Yeses>) -> List<TripId> {
  var onto = List<TripId>()
  for division in @divisions {
    pieces = division.pieces.filter(piece => @lacks(piece, no.child_id))
    if not pieces.is_empty() and no.stands_on(division.past, onto, yeses_on(division.divided)) {
      onto.extend(pieces.map(piece => piece.trip_id))
    }
  }

  onto
}

// What the later refusals with one address have shown. An earlier one isn't carried for a part that
// they were `answered` for, and adds nothing for one that they're `carried` for.
data Settled { answered: Set<Part> = Set(), carried: Set<Part> = Set() }

// What's carried onto this trip's past, by the refusal's id. It's carried in the spellings that it
// has `gained` too.
pub fn Records.carries_of_each(self, gained: Map<Int, Parts>) -> Map<Int, List<Carry>> {
  pieces = @divisions
    .flat_map(division => division.pieces)
    .filter(piece => @background.counted.has(piece.trip_id))
  var settled = Map<Address, Settled>(), yeses = Map<(Topic, List<Size>), Frozen<Yeses>>()
  var readings = Map<List<Size>, Spellings>()
  in_force = Map.of(
    @divisions,
    division => (division.divided, @background.in_force_along_with(division.divided)),
  )
  var carries = Map<Int, List<Carry>>()
  for _, no in reverse @noes {
    if no.kind != :refusal or not pieces.any(piece => @lacks(piece, no.child_id)) { continue }

    edit known = settled.get_or_insert(address_of(no), Settled {})
    edit carried = carries.get_or_insert(no.id, [])
    named = no.recorded_names().with_all(gained.get(no.id) else Parts {})
    for part in @background.spellings.with_later(named, no.recorded_at).list() {
      if known.answered.has(part) or (known.carried.has(part) and not carried.is_empty()) {
        continue
      }

      found = @carried_onto(no, divided => {
        copy yeses.get_or_insert_by(
          ((no.child_id, no.guardian_id, part), in_force[divided]),
          () => {
            leading = readings
              .get_or_insert_by(
                in_force[divided],
                () => @background.corrections.spellings(in_force[divided]),
              )
              .leading_to(part)
            Frozen.of(Yeses(@slips, slip => slip.says_yes(no.child_id, no.guardian_id, leading)))
          },
        )
      })

      onto = found.filter(id => @background.counted.has(id))
      if onto.is_empty() {
        known.answered.add(part)
      } else {
        known.carried.add(part)
        carried.push(Carry { part, onto })
      }
    }
  }

  carries
}
