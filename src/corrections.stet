// Correcting a spelling in a trip's plan. chaining.stet and spelling.stet say what that does.
import error
import json { Json }
import server/db { Tx }
import server/http
import server/verbs { Verbs }
import ./access { Secretary, TripId }
import ./names { Name }
import ./parts { Kind, Parts, Plan }
import ./trips { Draft, Trip }

pub fn add_routes(edit router: http.Router<Text>) {
  router.change("POST /trips/:id/corrections", correct)
}

data NewCorrection is Json { kind: Kind, from: Name, to: Name }

// The name to correct, as the plan has it.
fn misspelling_in(plan: Parts, new: NewCorrection) -> Name {
  spec from = new.kind.part(new.from)
  spec to = new.kind.part(new.to)
  claim succeeds == (plan.has(from) and (to == from or not plan.has(to)))
  claim if succeeds { result.key == new.from.key }

  found = plan.names(new.kind).first_where(name => name.key == new.from.key)
    else fail error.conflict("That name isn't in the plan.", code: "not_in_plan")
  if new.to.key != found.key and plan.includes(new.kind.part(new.to)) {
    fail error.conflict("The plan has that name already.", code: "already_in_plan")
  }

  found
}

fn save(edit tx: Tx, secretary: Secretary, trip_id: TripId, new: NewCorrection) {
  tx.execute("""
    insert into {secretary.corrections()} (trip_id, kind, from_name, to_name, recorded_by)
    values ({trip_id}, {new.kind}, {new.from}, {new.to}, {secretary.user.id})
    """)
}

fn correct(secretary: Secretary, edit tx: Tx, id: TripId, new: NewCorrection) -> Trip {
  // The plan only changes along with a record of just that correction, and both are for this trip.
  claim if succeeds { trips.update_row returned _ and save returned _ }
  claim before trips.update_row(_, _, updated, draft) {
    last trips.find_current(_, _, asked) returned trip
      and asked == id
      and updated == id
      and last misspelling_in(plan, _) returned from
      and plan == trip.plan.value
      and draft.plan == plan.respelled(new.kind, from, new.to)
  }

  claim before save(_, _, made_on, saved) {
    made_on == id
      and saved.kind == new.kind
      and saved.from.key == new.from.key
      and saved.to == new.to
  }

  trip = trips.find_current(edit tx, secretary.user, id)
  from = misspelling_in(trip.plan.value, new)
  plan: Plan = trip.plan.value.respelled(new.kind, from, new.to)
  trips.update_row(edit tx, secretary, id, Draft {
    title: trip.title,
    plan,
    children: trip.children,
  })

  save(edit tx, secretary, id, NewCorrection { ..new, from })
  trips.find(edit tx, secretary.user, id)
}
