// Trips, with their plans and rosters.
import error
import json { Json }
import sql { Row }
import server/db { Page, Tx }
import server/http { Created }
import server/owned
import server/row
import server/row_ids
import server/verbs { Verbs }
import ./access { ChildId, Secretary, TripId, User }
import ./names { Name }
import ./parts { Plan }

pub fn add_routes(edit router: http.Router<Text>) {
  router.read("GET /trips", list_trips)
  router.query("GET /trips/:id", show_trip)
  router.change("POST /trips", create_trip)
  router.change("PATCH /trips/:id", update_trip)
}

// `children` has only those whom the caller may see. A trip that has been combined or divided
// stays as it then was, and is `replaced_by` new ones.
pub data Trip {
  id: TripId,
  title: Name,
  plan: json.AsText<Plan>,
  children: List<ChildId>,
  made_from: List<TripId>,
  replaced_by: List<TripId>,
}

pub Trip is Json
pub Trip is Row
pub Trip is row_ids.Searchable { skip plan }

pub fn seen_by(user: User) -> sql.Rows<Trip> {
  sources = access.sources()
  """
    select id, title, plan,
      array(select child_id from {user.seats()} where trip_id = trip.id order by 1) as children,
      array(select source_id from {sources} where trip_id = trip.id order by 1) as made_from,
      array(select trip_id from {sources} where source_id = trip.id order by 1) as replaced_by
    from {user.trips()}
    """
}

pub fn find(edit tx: Tx, user: User, id: TripId) -> Trip {
  error.found(tx.find<Trip>(seen_by(user), id))
}

// A replaced trip isn't going anywhere, so nobody is cleared for it, and it can't be changed.
pub fn find_current(edit tx: Tx, user: User, id: TripId) -> Trip {
  claim if succeeds {
    result.replaced_by.is_empty()
      and last find(_, _, asked) returned found
      and asked == id
      and result == found
  }

  trip = find(edit tx, user, id)
  if not trip.replaced_by.is_empty() {
    fail error.conflict("Trip {id.value} has been combined or divided.", code: "trip_replaced")
  }

  trip
}

fn list_trips(user: User, paging: owned.Wanted<100>) -> Page<Trip> {
  db.page<Trip>(seen_by(user), "id desc", paging.page())
}

fn show_trip(user: User, edit tx: Tx, id: TripId) -> Trip { find(edit tx, user, id) }

pub const max_children = 1000
pub type Roster = List<ChildId> where it.size <= max_children

pub data Draft { title: Name, plan: Plan, children: Roster }
pub Draft is Json

fn create_trip(secretary: Secretary, edit tx: Tx, draft: Draft) -> Created<Trip> {
  Created(insert(edit tx, secretary, draft))
}

pub fn insert(
  edit tx: Tx,
  secretary: Secretary,
  draft: Draft,
  made_from: [TripId] = [],
  resumes: TripId? = none,
) -> Trip {
  claim before mark_replaced(_, _, source, heir, resumed) {
    made_from.has(source) and resumed == resumes and last add_row returned made and heir == made
  }

  id = add_row(edit tx, secretary, draft)
  for source in made_from { mark_replaced(edit tx, secretary, source, id, resumes) }
  set_roster(edit tx, secretary, id, draft.children)
  find(edit tx, secretary.user, id)
}

fn update_trip(secretary: Secretary, edit tx: Tx, id: TripId, patch: http.Patch<Draft>) -> Trip {
  trip = find_current(edit tx, secretary.user, id)
  current = Draft { title: trip.title, plan: trip.plan.value, children: trip.children }
  draft = patch.applied_to(current)
  update_row(edit tx, secretary, id, draft)
  set_roster(edit tx, secretary, id, draft.children)
  find(edit tx, secretary.user, id)
}

// ## Writing
// The claims in main.stet say that only these write a trip, and which trips they may be given.

fn add_row(edit tx: Tx, secretary: Secretary, draft: Draft) -> TripId {
  row.required(tx.execute_one<TripId>("""
    insert into {secretary.trips()} (title, plan) values ({draft.title}, {json.AsText(draft.plan)})
    returning id
    """))
}

pub fn update_row(edit tx: Tx, secretary: Secretary, id: TripId, draft: Draft) {
  tx.must_change("""
    update {secretary.trips()} set title = {draft.title}, plan = {json.AsText(draft.plan)}
    where id = {id}
    """)
}

fn mark_replaced(
  edit tx: Tx,
  secretary: Secretary,
  source: TripId,
  heir: TripId,
  resumes: TripId?,
) {
  tx.execute("""
    insert into {secretary.sources()} (trip_id, source_id, resumes)
    values ({heir}, {source}, {resumes})
    """)
}

// A child who's named twice gets one seat.
fn set_roster(edit tx: Tx, secretary: Secretary, id: TripId, roster: Roster) {
  tx.execute("delete from {secretary.seats()} where trip_id = {id}")
  seated = tx.execute_and_count("""
    insert into {secretary.seats()} (trip_id, child_id)
    select {id}, child.id from {secretary.children()} where child.id = any({roster})
    """)

  if seated != Set.of(roster).size {
    fail error.bad_request("One of those children isn't known.", code: "unknown_child")
  }
}
