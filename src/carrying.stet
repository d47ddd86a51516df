// A trip that resumes another drops the other trips' papers. But if the resumed trip didn't have a
// child, each refusal that stands on the divided trip is carried onto the new one.
part of records

// `pieces` are the new trips that resume another. Slips on the divided trip have a `reading`
// with its corrections and those of the trip in question.
data Division { past: Past, pieces: List<Resumption>, reading: Size }

// `seats` has the rosters of the resumed trips. Most divisions share one of the `readings`.
data Divisions {
  oldest_first: List<Division> = [],
  readings: List<Spellings> = [],
  seats: Set<Seat> = Set(),
}

data Seat is sql.Row { trip_id: TripId, child_id: ChildId }

fn Records.find_divisions(self, edit tx: Tx, user: User, children: [ChildId]) -> Divisions {
  resumptions = @graph.resumptions()
  if resumptions.is_empty() or children.is_empty() { return Divisions {} }
  seats = tx.all<Seat>("""
    select trip_id, child_id from {user.seats()}
    where trip_id = any({resumptions.map(piece => piece.resumed)}) and child_id = any({children})
    """)

  var divisions = Divisions { seats: Set.of(seats) }, readings = Map<List<Size>, Size>()
  for pieces in resumptions.chunks_by(piece => piece.divided) {
    in_force = @in_force_along_with(pieces[0].divided)
    if not readings.has(in_force) {
      readings[in_force] = divisions.readings.size
      divisions.readings.push(@corrections.spellings(in_force))
    }

    divisions.oldest_first.push(Division {
      past: @graph.past_of([pieces[0].divided]),
      pieces: copy pieces,
      reading: readings.get(in_force) else panic("it was just added"),
    })
  }

  divisions
}

fn Divisions.lacks(self, piece: Resumption, child_id: ChildId) -> Bool {
  not @seats.has(Seat { trip_id: piece.resumed, child_id })
}

// The trips that a refusal of one part is carried onto, given the yeses to it in each reading.
fn Divisions.carried_onto(self, no: No, yeses: [Yeses]) -> List<TripId> {
  var onto = List<TripId>()
  for division in @oldest_first {
    pieces = division.pieces.filter(piece => @lacks(piece, no.child_id))
    if not pieces.is_empty() and no.stands_on(division.past, onto, yeses[division.reading]) {
      onto.extend(pieces.map(piece => piece.trip_id))
    }
  }

  onto
}

// What the later refusals with one address have shown. An earlier one isn't carried for a part that
// they were `answered` for, and adds nothing for one that they're `carried` for.
data Settled { answered: Set<Part> = Set(), carried: Set<Part> = Set() }

// Marks what's carried onto this trip's past, and drops the refusals that don't hold for it at all.
fn Records.carry(self, edit refusals: List<Refusal>, divisions: Divisions) {
  pieces = divisions.oldest_first
    .flat_map(division => division.pieces)
    .filter(piece => @counted.has(piece.trip_id))
  var settled = Map<Address, Settled>(), yeses = Map<Topic, List<Yeses>>(), listed = Set<Int>()
  for at in reverse 0..refusals.size {
    no = refusals[at].as_no()
    if not pieces.any(piece => divisions.lacks(piece, no.child_id)) { continue }
    edit known = settled.get_or_insert(address_of(no), Settled {})
    var carried = List<Carry>()
    for part in refusals[at].all_named(@spellings) {
      if known.answered.has(part) or (known.carried.has(part) and listed.has(no.id)) { continue }
      edit found = yeses.get_or_insert_by((no.child_id, no.guardian_id, part), () => {
        divisions.readings.map(reading => {
          leading = reading.leading_to(part)
          Yeses(@slips, slip => slip.says_yes(no.child_id, no.guardian_id, leading))
        })
      })

      onto = divisions.carried_onto(no, found).filter(id => @counted.has(id))
      if onto.is_empty() {
        known.answered.add(part)
        continue
      }

      listed.add(no.id)
      if known.carried.add(part) { carried.push(Carry { part, onto }) }
    }

    refusals[at].carried = Frozen.of(carried)
  }

  refusals.retain(no => {
    listed.has(no.id) or @counted.has(no.trip_id) or no.reached.any(id => @counted.has(id))
  })
}
