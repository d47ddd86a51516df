// Putting a trip's history together. A no reaches other trips than its own, so what it takes can
// depend on their papers too. That's worked out afresh each time, and nothing of it is stored.
import server/db { Tx }
import ./access { ChildId, TripId, User }
import ./backgrounds { Background }
import ./carrying
import ./consent { History, No, WorkedOut }
import ./everything
import ./outlasting
import ./records { Records }
import ./shortcuts { Cache }

pub fn load_history(
  edit tx: Tx,
  user: User,
  background: Background,
  children: [ChildId],
) -> History {
  history_of(records.load(edit tx, user, background, children))
}

pub spec fn is_latest_history(history: History, trip_id: TripId, children: [ChildId]) -> Bool {
  last load_history(_, _, background, of_children) returned found
    and background.trip_id == trip_id
    and of_children == children
    and found == history
}

fn history_of(take records: Records) -> History {
  var cache = Cache(records)
  var gained = outlasting.gained_by_each(records, edit cache)
  var carried = carrying.carries_of_each(records, edit cache, gained)
  var voided = everything.voided_elsewhere(records)

  background = records.background
  var withdrawals = List<No>(), refusals = List<No>()
  for recorded in take records.noes {
    var also_names = voided.swap_remove(recorded.id) else []
    if gained.swap_remove(recorded.id) is some(more) { also_names.push(more) }
    worked_out = WorkedOut { also_names, carried: carried.swap_remove(recorded.id) else [] }
    no = No { ..recorded, worked_out }
    if no.kind != :refusal {
      withdrawals.push(no)
    } else if holds_for(no, background.counted) {
      refusals.push(no)
    }
  }

  var slips = take records.slips
  slips.retain(slip => background.counted.has(slip.trip_id))
  corrections = background.corrections
  History {
    slips,
    withdrawals,
    refusals,
    past: background.past,
    corrections: corrections.holding(background.counted)
      .map(at => corrections.links[at].correction),
    spellings: background.spellings,
  }
}

// A refusal holds for its own trip, those that it reached and those that it was carried onto.
fn holds_for(refusal: No, counted: Set<TripId>) -> Bool {
  (refusal.made_on + refusal.reached).any(id => counted.has(id))
    or not refusal.worked_out.carried.is_empty()
}
