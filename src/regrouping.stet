// Combining and dividing trips. Each makes new trips that remember where they came from, so no slip
// has to be copied or moved.
import error
import json { Json }
import server/db { Tx }
import server/http { Created }
import server/verbs { Verbs }
import ./access { ChildId, Secretary, TripId }
import ./names { Name }
import ./parts { Plan }
import ./past { Past }
import ./trips { Draft, Roster, Trip }

pub fn add_routes(edit router: http.Router<Text>) {
  router.change("POST /trips/combine", combine_trips)
  router.change("POST /trips/:id/divide", divide_trip)
}

const max_trips = 20

// ## Combining

fn combined_roster(sources: [Trip]) -> List<ChildId> {
  claim every child: ChildId {
    result.count(other => other == child)
      == if sources.any(trip => trip.children.has(child)) { 1 } else { 0 }
  }

  seated = sources.flat_map(trip => trip.children)
  var roster = List<ChildId>()
  for at, next in seated {
    invariant every child: ChildId {
      roster.count(other => other == child) == if seated[..at].has(child) { 1 } else { 0 }
    }

    roster.push_unique(next)
  }

  roster
}

type TripsToCombine = List<TripId>
  where 2 <= it.size <= max_trips and Set.of(it).size == it.size, "must be 2 to 20 different trips"

data NewCombination is Json { trips: TripsToCombine, title: Name, plan: Plan }

fn combine_trips(secretary: Secretary, edit tx: Tx, new: NewCombination) -> Created<Trip> {
  // The new trip has the roster that was worked out from all of the trips that it replaces.
  claim before trips.insert(_, _, draft, made_from, resumes) {
    last combined_roster(sources) returned roster
      and resumes is none
      and draft.children == roster
      and made_from == new.trips
      and sources.size == made_from.size
      and every at, id in made_from {
        any trips.find_current(_, _, asked) returned found { asked == id and found == sources[at] }
      }
  }

  sources = new.trips.map(id => trips.find_current(edit tx, secretary.user, id))
  children = Roster.of(combined_roster(sources)) else fail error.conflict(
    "A trip has at most {trips.max_children} children.",
    code: "too_many_children",
  )

  draft = Draft { title: new.title, plan: new.plan, children }
  Created(trips.insert(edit tx, secretary, draft, made_from: new.trips))
}

// ## Dividing

table Mismatch      | message: Literal {
  child_left_out    | "Each child on the trip has to be in one of the new trips."
  child_not_on_trip | "The new trips can only have children from this one."
}

// One of the new trips. If it `resumes` an earlier trip, it drops what the others had before they
// were joined with that one, apart from the refusals in carrying.stet.
data Piece { title: Name, plan: Plan, children: Roster, resumes: TripId? = none }

// A child may be in several of the new trips, as when two days become two outings.
fn mismatch(roster: [ChildId], pieces: [Piece]) -> Mismatch? {
  claim (result is none) == every child: ChildId {
    roster.has(child) == any piece in pieces { piece.children.has(child) }
  }

  if roster.any(child => not pieces.any(piece => piece.children.has(child))) {
    return :child_left_out
  }

  if pieces.any(piece => piece.children.any(child => not roster.has(child))) {
    return :child_not_on_trip
  }

  none
}

fn can_resume(earlier: TripId, divided: TripId, its_past: Past) -> Bool {
  earlier != divided and its_past.counts(earlier)
}

type Pieces = List<Piece> where 2 <= it.size <= max_trips
data NewDivision is Json { into: Pieces }
data Divided is Json { trips: List<Trip> }

fn divide_trip(
  secretary: Secretary,
  edit tx: Tx,
  id: TripId,
  new: NewDivision,
) -> Created<Divided> {
  // Nothing is saved until the division has passed its checks.
  claim before trips.insert(_, _, draft, made_from, resumes) {
    last trips.find_current(_, _, asked) returned source
      and asked == id
      and mismatch(source.children, new.into) returned none
      and new.into.has(Piece {
        title: draft.title,
        plan: draft.plan,
        children: draft.children,
        resumes,
      })
      and made_from == [id]
  }

  claim before trips.insert(_, _, _, _, resumes) {
    last past.load(_, of_trip) returned graph
      and of_trip == id
      and if resumes is some(earlier) {
        earlier != id and any step in graph.past_of([id]).steps { step.trip_id == earlier }
      }
  }

  source = trips.find_current(edit tx, secretary.user, id)
  if mismatch(source.children, new.into) is some(found) {
    fail error.conflict("{found.message}", code: "{found}")
  }

  its_past = past.load(edit tx, id).past_of([id])
  for piece in new.into {
    if piece.resumes is some(earlier) and not can_resume(earlier, id, its_past) {
      fail error.conflict(
        "Trip {earlier.value} isn't an earlier one whose slips count for this one.",
        code: "cannot_resume",
      )
    }
  }

  made = new.into.map(piece => {
    draft = Draft { title: piece.title, plan: piece.plan, children: piece.children }
    trips.insert(edit tx, secretary, draft, made_from: [id], resumes: piece.resumes)
  })

  Created(Divided { trips: made })
}
