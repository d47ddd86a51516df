// Recording a guardian's refusal. refused_parts.stet says what it does, and standing.stet when it
// ends.
import error
import json { Json }
import server/db { Tx }
import server/http { Created }
import server/row
import server/verbs { Verbs }
import ./access { AccountId, ChildId, Signer, TripId, User }
import ./backgrounds { Background }
import ./parts { Part, Parts, SentParts }
import ./quota
import ./slips { Status }
import ./spelling
import ./trips

pub fn add_routes(edit router: http.Router<Text>) {
  router.change("POST /trips/:trip_id/children/:child_id/refusals", refuse)
}

// From one guardian, for one child and trip.
const max_refusals = 100

// With no `parts`, it names the whole plan as it now stands.
data NewRefusal is Json { parts: SentParts? = none, guardian_id: AccountId? = none }

fn parts_to_refuse(wanted: Parts?, plan: Parts) -> Parts {
  claim fails == (wanted is some(sent) and any part: Part { sent.has(part) and not plan.has(part) })
  claim if succeeds {
    every part: Part { result.has(part) == (wanted else plan).has(part) }
  }

  named = wanted else return plan.distinct()
  if not named.without(plan).is_empty() {
    fail error.conflict(
      "Nothing was refused, since some of that isn't in the plan.",
      code: "not_in_plan",
    )
  }

  named
}

// The current trips that share a past with this one, and that the child isn't on. A refusal holds
// for those too, so moving the child doesn't escape it.
fn other_halves(
  edit tx: Tx,
  user: User,
  background: Background,
  child_id: ChildId,
) -> List<TripId> {
  related = background.graph.sharing_a_past(background.trip_id)
  tx.all<TripId>("""
    select id from unnest({related}::bigint[]) as related (id)
    except select trip_id from {user.seats()} where child_id = {child_id}
    """)
}

fn save(
  edit tx: Tx,
  signer: Signer,
  trip_id: TripId,
  reached: [TripId],
  parts: Parts,
  others: Parts,
) {
  claim if succeeds { quota.check_room(_, signer) returned _ }

  quota.check_room(edit tx, signer)
  made = tx.one<Int>("select count(*) from {signer.refusals()} where trip_id = {trip_id}")
  if row.required(made) >= max_refusals {
    fail error.conflict(
      "That guardian has refused {max_refusals} times already.",
      code: "too_many_refusals",
    )
  }

  tx.execute("""
    insert into {signer.refusals()}
      (trip_id, reached, child_id, guardian_id, parts, other_spellings, heeds_reversals,
        recorded_by)
    values ({trip_id}, {reached}::bigint[], {signer.child_id}, {signer.guardian_id},
      {json.AsText(parts)}, {spelling.as_stored(others)}, true, {signer.recorded_by})
    """)
}

fn refuse(
  user: User,
  edit tx: Tx,
  trip_id: TripId,
  child_id: ChildId,
  new: NewRefusal,
) -> Created<Status> {
  claim if succeeds { save returned _ }

  // It's saved as it was sent, or for the whole plan, and with the other halves that were found.
  claim before save(_, signer, refused_for, reached, parts, _) {
    signer.child_id == child_id
      and signer.guardian_id == (new.guardian_id else user.id)
      and refused_for == trip_id
      and (any other_halves(_, _, background, of_child) returned found {
        background.trip_id == trip_id and of_child == child_id and reached == found
      })
      and last trips.find_current(_, _, asked) returned trip
      and asked == trip_id
      and every part: Part {
        parts.has(part) == (new.parts else trip.plan.value).has(part)
      }
  }

  // It's saved with each other spelling that those parts have on this trip.
  claim before save(_, _, _, _, parts, others) {
    last backgrounds.load(_, of_trip) returned found
      and of_trip == trip_id
      and found.spellings.are_others(parts, none, others)
  }

  trip = slips.find_trip_of(edit tx, user, trip_id, child_id)
  signer = user.as_signer(edit tx, child_id, new.guardian_id else user.id)
  named = parts_to_refuse(new.parts, trip.plan.value)
  background = backgrounds.load(edit tx, trip_id)
  reached = other_halves(edit tx, user, background, child_id)
  save(edit tx, signer, trip_id, reached, named, background.spellings.others(named, none))
  Created(slips.status_of(edit tx, user, trip, child_id))
}
