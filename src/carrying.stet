// A trip that resumes another drops the other trips' papers. But if the resumed trip didn't have a
// child, each refusal that stands on the divided trip is carried onto the new one.
part of records

// `pieces` are the new trips that resume another. Slips on the divided trip have a `reading`
// with its corrections and those of the trip in question.
data Division { past: Past, pieces: List<Resumption>, reading: Size }

// `seats` has the rosters of the resumed trips. Most divisions share one of the `readings`.
data Divisions {
  oldest_first: List<Division> = [],
  readings: List<Spellings> = [],
  seats: Set<Seat> = Set(),
}

data Seat is sql.Row { trip_id: TripId, child_id: ChildId }

fn Records.find_divisions(self, edit tx: Tx, user: User, children: [ChildId]) -> Divisions {
  resumptions = @graph.resumptions()
  if resumptions.is_empty() or children.is_empty() { return Divisions {} }
  seats = tx.all<Seat>("""
    select trip_id, child_id from {user.seats()}
    where trip_id = any({resumptions.map(piece => piece.resumed)}) and child_id = any({children})
    """)

  var divisions = Divisions { seats: Set.of(seats) }, readings = Map<List<Size>, Size>()
  for pieces in resumptions.chunks_by(piece => piece.divided) {
    in_force = @in_force_along_with(pieces[0].divided)
    if not readings.has(in_force) {
      readings[in_force] = divisions.readings.size
      divisions.readings.push(@corrections.spellings(in_force))
    }

    divisions.oldest_first.push(Division {
      past: @graph.past_of([pieces[0].divided]),
      pieces: copy pieces,
      reading: readings.get(in_force) else panic("it was just added"),
    })
  }

  divisions
}

fn Divisions.lacks(self, piece: Resumption, child_id: ChildId) -> Bool {
  not @seats.has(Seat { trip_id: piece.resumed, child_id })
}

// The trips that a refusal of one part is carried onto, given the yeses to it in each reading.
fn Divisions.carried_onto(self, no: No, yeses: [Yeses]) -> List<TripId> {
  var onto = List<TripId>()
  for division in @oldest_first {
    pieces = division.pieces.filter(piece => @lacks(piece, no.child_id))
    if not pieces.is_empty() and no.stands_on(division.past, onto, yeses[division.reading]) {
      onto.extend(pieces.map(piece => piece.trip_id))
    }
  }

  onto
}

// What the later refusals with one address have shown. An earlier one isn't carried for a part that
// they were `answered` for, and adds nothing for one that they're `carried` for.
data Settled { answered: Set<Part> = Set(), carried: Set<Part> = Set() }

// What's carried onto this trip's past, by the refusal's id. It's carried in the spellings that it
// has `gained` too.
fn Records.carries_of_each(
  self,
  noes: [No],
  gained: Map<Int, Parts>,
  divisions: Divisions,
) -> Map<Int, List<Carry>> {
  pieces = divisions.oldest_first
    .flat_map(division => division.pieces)
    .filter(piece => @counted.has(piece.trip_id))
  var settled = Map<Address, Settled>(), yeses = Map<Topic, List<Yeses>>()
  var carries = Map<Int, List<Carry>>()
  for _, no in reverse noes {
    if no.kind != :refusal or not pieces.any(piece => divisions.lacks(piece, no.child_id)) {
      continue
    }

    edit known = settled.get_or_insert(address_of(no), Settled {})
    edit carried = carries.get_or_insert(no.id, [])
    named = no.recorded_names().with_all(gained.get(no.id) else Parts {})
    for part in @spellings.with_later(named, no.recorded_at).list() {
      if known.answered.has(part) or (known.carried.has(part) and not carried.is_empty()) {
        continue
      }

      edit found = yeses.get_or_insert_by((no.child_id, no.guardian_id, part), () => {
        divisions.readings.map(reading => {
          leading = reading.leading_to(part)
          Yeses(@slips, slip => slip.says_yes(no.child_id, no.guardian_id, leading))
        })
      })

      onto = divisions.carried_onto(no, found).filter(id => @counted.has(id))
      if onto.is_empty() {
        known.answered.add(part)
      } else {
        known.carried.add(part)
        carried.push(Carry { part, onto })
      }
    }
  }

  carries
}
